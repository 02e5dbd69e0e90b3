// Says what settling has to leave, and when its report is true. These terms are for claims.

part of forget

// Whether all the events that still involve this subject are held.
pub spec fn History.is_cleared(self, subject: Event.Subject) -> Bool {
  every position in 0..@entries.size {
    if @names_at(position, subject) { @is_held(position) }
  }
}

// Whether each event is as it was, or else was unheld and named someone on the register who is now
// cleared. No event has gained a subject.
pub spec fn History.follows_by_erasures(self, before: History<Event, State>) -> Bool {
  @entries.size == before.entries.size
    and identical(@holds, before.holds)
    and identical(@register, before.register)
    and every position, was in before.entries {
      @is_held(position) == before.is_held(position)
        and (every subject in @entries[position].subjects() { was.subjects().has(subject) })
        and (identical(@entries[position], was)
          or (not before.is_held(position) and any subject in was.subjects() {
            @register.subjects.has(subject) and @is_cleared(subject)
          }))
    }
}

pub spec fn History.is_true_report(
  self,
  report: RequestReport,
  request: Request<Event.Subject>,
  before: History<Event, State>,
) -> Bool {
  report.reference == request.reference
    and @has_outcome(request.subject, report.outcome)
    and is_increasing(report.erased)
    and every position: Size {
      report.erased.has(position)
        == (before.names_at(position, request.subject) and not @names_at(position, request.subject))
    }
}

pub spec fn History.has_outcome(self, subject: Event.Subject, outcome: RequestOutcome) -> Bool {
  match outcome {
    :done => not @involves(subject)
    :held(events) =>
      @involves(subject) and @is_cleared(subject) and @lists_events_of(subject, events)
    :refused(refusal) => @involves(subject) and @refuses_alone(subject, refusal)
  }
}

// Whether a round would erase nobody, given each open subject's positions.
pub spec fn History.is_settled(self, open: Map<Event.Subject, List<Size>>) -> Bool {
  (every subject in @register.subjects { @is_cleared(subject) })
    or @refuses_each_half(open.keys().filter(subject => not @is_cleared(subject)))
}

// Whether this group is refused, and so are its halves, and theirs.
spec fn History.refuses_each_half(self, group: [Event.Subject]) -> Bool {
  @refuses(group)
    and if group.size > 1 {
      @refuses_each_half(group[..group.size / 2]) and @refuses_each_half(group[group.size / 2..])
    }
}

// Whether the log is just what erasing these subjects together gives.
pub spec fn History.follows_by_erasing(
  self,
  group: [Event.Subject],
  before: History<Event, State>,
) -> Bool {
  if group.is_empty() { return identical(@entries, before.entries) }
  any chosen: Set<Event.Subject> {
    is_set_of(group, chosen) and identical(@entries, before.erased_log(chosen))
  }
}

// Whether these are just a subject's events, in order, each with the names of just the holds on it.
pub spec fn History.lists_events_of(self, subject: Event.Subject, events: [HeldEvent]) -> Bool {
  (every position: Size {
    @names_at(position, subject) == any held in events { held.position == position }
  })
    and every index, held in events {
      (every earlier in 0..index { events[earlier].position < held.position })
        and every name: Text { held.holds.has(name) == @is_held_by(name, held.position) }
    }
}
