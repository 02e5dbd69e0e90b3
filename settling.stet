// Settling works through the open requests. It changes the history only by calling `erase`.
//
// It reads a backlog from the log, erases whom it can in rounds, and then reports. A round halves
// any group that's refused, and the chains of subjects that it freed are followed before the next.
// Each of those has a file in settling/.

part of forget

// Erases the subjects of the open requests. Those who are refused don't stop the rest.
pub fn History.settle(edit self) -> Settlement {
  spec before = old self
  spec open = before.register.requests.filter(request => before.involves(request.subject))

  // No event moves, and one that's held or about nobody on the register stays as it is.
  claim @entries.size == before.entries.size
  claim every position, entry in before.entries {
    if before.is_held(position) or not entry.involves(before.register.subjects) {
      identical(@entries[position], entry)
    }
  }

  // An event changes only for someone on the register who loses all of their unheld events.
  claim @follows_by_erasures(before)
  claim @has_totals_of(before)

  // If everyone on the register can be erased together, that's what happens.
  claim before.refuses_register()
    or identical(@entries, before.erased_log(before.register.subjects))

  // It ends where the next settling would erase nobody.
  claim @is_settled(@open_positions())
  claim if before.is_settled(before.open_positions()) { identical(self, before) }

  // Each request that was open has a report, which is true of the history as it's left.
  claim result.requests.size == open.size
  claim every index, request in open { @is_true_report(result.requests[index], request, before) }

  // The snapshots that are listed are just those after an event that changed.
  claim is_increasing(result.rebuilt_snapshots)
  claim every end: Size {
    result.rebuilt_snapshots.has(end)
      == (@has_snapshot(end) and any position, entry in before.entries {
        position < end and not identical(@entries[position], entry)
      })
  }

  var backlog = @read_backlog()
  events_before = copy backlog.events
  refusals = @erase_in_rounds(edit backlog)
  requests = @report_requests(events_before, backlog, refusals, proof_only(before))
  first_erased = requests.filter_map(report => report.erased.first()).min()
  proof first_erased_is_first_change(self, before, requests, first_erased)
  rebuilt_snapshots = if first_erased is some(first) { @snapshots_after(first) } else { [] }
  Settlement { requests, rebuilt_snapshots }
}

// Whether all the events that still involve this subject are held.
pub spec fn History.is_cleared(self, subject: Event.Subject) -> Bool {
  every position in 0..@entries.size {
    if @names_at(position, subject) { @is_held(position) }
  }
}

// Whether each event is as it was, or else was unheld and named someone on the register who is now
// cleared. No event has gained a subject.
pub spec fn History.follows_by_erasures(self, before: History<Event, State>) -> Bool {
  @entries.size == before.entries.size
    and identical(@holds, before.holds)
    and identical(@register, before.register)
    and every position, was in before.entries {
      @is_held(position) == before.is_held(position)
        and (every subject in @entries[position].subjects() { was.subjects().has(subject) })
        and (identical(@entries[position], was)
          or (not before.is_held(position) and any subject in was.subjects() {
            @register.subjects.has(subject) and @is_cleared(subject)
          }))
    }
}
