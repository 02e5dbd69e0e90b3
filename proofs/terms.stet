// Terms that only the claims of private helpers use.

part of forget

spec fn is_advance<Event: Erasable, State: View<Event>>(
  before: Map<Text, State>,
  entry: Entry<Event>,
  after: Map<Text, State>,
) -> Bool {
  every name: Text {
    after.has(name) == before.has(name)
      and if before.get(name) is some(view) { identical(some(after[name]), advanced(view, entry)) }
  }
}

spec fn with_replacements<Event: Erasable>(
  entries: [Entry<Event>],
  replacements: Map<Size, Entry<Event>>,
) -> [Entry<Event>] {
  claim result.size == entries.size
  claim every position, entry in entries {
    identical(result[position], replacements.get(position) else entry)
  }

  range_list(0, entries.size).map(position => replacements.get(position) else entries[position])
}

spec fn History.keeps_all_totals(self, rebuilt: Rebuilt<State>) -> Bool {
  kept = @snapshots.size - rebuilt.snapshots.size
  kept >= 0
    and keeps_totals<Event, State>(@views, rebuilt.views)
    and every index, snapshot in rebuilt.snapshots {
      keeps_totals<Event, State>(@snapshots[kept + index].views, snapshot.views)
    }
}

// Whether the views, the rebuilt snapshots and those that are kept all match the log once the
// replacements are made.
spec fn History.is_rebuild(
  self,
  replacements: Map<Size, Entry<Event>>,
  rebuilt: Rebuilt<State>,
) -> Bool {
  log = with_replacements(@entries, replacements)
  kept = @snapshots.size - rebuilt.snapshots.size
  kept >= 0 and is_replay(rebuilt.views, @empty_views, log) and every index, was in @snapshots {
    now = if index < kept { was } else { rebuilt.snapshots[index - kept] }
    now.position == was.position and is_replay(now.views, @empty_views, log[..now.position])
  }
}

// Whether the snapshots that were rebuilt are just those that come after a replacement.
spec fn History.rebuilds_just_what_follows(
  self,
  replacements: Map<Size, Entry<Event>>,
  rebuilt: Rebuilt<State>,
) -> Bool {
  every index, snapshot in @snapshots {
    (index >= @snapshots.size - rebuilt.snapshots.size)
      == any position, _ in replacements { position < snapshot.position }
  }
}

// Whether these replacements, and this receipt's lists of events, are right for the first `end`
// entries.
spec fn History.is_erasure(
  self,
  chosen: Set<Event.Subject>,
  replacements: Map<Size, Entry<Event>>,
  receipt: Receipt,
  end: Int,
) -> Bool {
  every position: Size {
    is_about = position < end and @entries.get(position) is some(entry) and entry.involves(chosen)
    replacement = replacements.get(position)
    replacements.has(position) == (is_about and not @is_held(position))
      and (if replacement is some(entry) {
        identical(some(entry), @entries[position].offered(chosen))
          and entry.is_anonymous(@entries[position], chosen)
      })
      and receipt.blanked.has(position) == (replacement is some(:blank))
      and receipt.replaced.has(position) == (replacement is some(:stand_in(_)))
      and receipt.lists_as_held(position) == (is_about and @is_held(position))
  }
}

// Whether erasing these subjects together gives just this log.
spec fn History.erases_to(self, group: [Event.Subject], log: [Entry<Event>]) -> Bool {
  any chosen: Set<Event.Subject> {
    is_set_of(group, chosen) and identical(log, @erased_log(chosen))
  }
}

// Whether some protected total differs between two versions of the views at a position, and these
// are all of those that do, with their figures.
spec fn names_differences<Event, State: View<Event>>(
  named: [AlteredTotal],
  before: Map<Text, State>,
  after: Map<Text, State>,
  position: Int,
) -> Bool {
  named.size > 0 and every altered: AlteredTotal {
    named.has(altered)
      == (altered.position == position and is_difference<Event, State>(altered, before, after))
  }
}

spec fn is_difference<Event, State: View<Event>>(
  altered: AlteredTotal,
  before: Map<Text, State>,
  after: Map<Text, State>,
) -> Bool {
  before.get(altered.view) is some(was)
    and after.get(altered.view) is some(now)
    and altered.is_change(was.protected_totals(), now.protected_totals())
}

// Whether these are just the subjects on the register whom the first `end` entries involve, each
// with just their positions.
spec fn History.lists_open_positions(
  self,
  events: Map<Event.Subject, List<Size>>,
  end: Int,
) -> Bool {
  (every who: Event.Subject {
    if events.get(who) is some(listed) { listed.size > 0 and is_increasing(listed) }
  })
    and every who: Event.Subject, at: Size {
      (events.get(who) is some(listed) and listed.has(at))
        == (@register.subjects.has(who) and at < end and @names_at(at, who))
    }
}

// Whether this has the names of the holds on each of the first `end` entries that's about someone
// on the register.
spec fn History.lists_holds_on_requests(self, holds: Map<Size, List<Text>>, end: Int) -> Bool {
  every position, entry in @entries {
    if position < end and entry.involves(@register.subjects) {
      holds.has(position) == @is_held(position)
        and if holds.get(position) is some(names) {
          every name: Text { names.has(name) == @is_held_by(name, position) }
        }
    }
  }
}

// Whether this backlog is true of the history as it is now.
spec fn History.has_backlog(self, backlog: Backlog<Event.Subject>) -> Bool {
  @lists_open_positions(backlog.events, @entries.size)
    and @lists_holds_on_requests(backlog.holds, @entries.size)
}

// Whether these subjects are on the register, and these positions in the log.
spec fn History.can_retry(self, waiting: Map<Event.Subject, List<Size>>) -> Bool {
  every subject, positions in waiting {
    @register.subjects.has(subject) and every position in positions { position < @entries.size }
  }
}

// Whether these are just the subjects on the register who have an event that isn't held.
spec fn History.lists_waiting(self, waiting: [Event.Subject]) -> Bool {
  every subject: Event.Subject {
    waiting.has(subject) == (@register.subjects.has(subject) and not @is_cleared(subject))
  }
}

spec fn History.waiting_count(self) -> Int {
  @register.requests.count(request => not @is_cleared(request.subject))
}

// Whether each subject on the register is cleared, or else has their own true refusal here.
spec fn History.lists_refusals(self, refusals: Map<Event.Subject, Refusal>) -> Bool {
  (every subject in @register.subjects { refusals.has(subject) or @is_cleared(subject) })
    and every subject, refusal in refusals { @refuses_alone(subject, refusal) }
}
