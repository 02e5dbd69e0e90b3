// An event log that can forget people. Erasing a subject blanks or replaces the events that concern
// them, and leaves every event at its position.

pub module

import bytes { Bytes }
import json { Json }

part events, views, snapshots, totals, holds, sweep, erasure, receipts, refusals, saving
part requests, arrivals, corrections
part settling, settling/backlog, settling/rounds, settling/halving
part settling/chains, settling/rehearsal, settling/reports
part proofs/terms, proofs/lemmas

// A log of events, with the views that are derived from it. Positions count from 0, and an event
// keeps its position for good.
pub type History<Event: Erasable, State: View<Event>> {
  pub readonly entries: List<Entry<Event>>,
  pub readonly views: Map<Text, State>,
  // In order of position.
  pub readonly snapshots: List<Snapshot<State>>,
  pub readonly holds: Holds<Event.Subject>,
  register: IndexedRegister<Event.Subject>,
  empty_views: Map<Text, State>,
}
  // The views and snapshots hold just what the retained events give.
  claim is_replay(@views, @empty_views, @entries)
  claim every snapshot in @snapshots {
    snapshot.position <= @entries.size
      and is_replay(snapshot.views, @empty_views, @entries[..snapshot.position])
  }
  claim every later in 0..@snapshots.size {
    every earlier in 0..later { @snapshots[earlier].position < @snapshots[later].position }
  }
  // No call moves an event or changes one that's held. Nor does one add a subject to an event, so
  // nobody who was erased comes back.
  claim every pub method {
    @entries.size >= old @entries.size and every position, was in old @entries {
      (if (old self).is_held(position) { identical(@entries[position], was) })
        and every subject in @entries[position].subjects() { was.subjects().has(subject) }
    }
  }
  claim every pub method except [append, erase, settle, correct] {
    identical(@entries, old @entries)
  }
  claim every pub method except [hold_subject, hold_events, release_hold] {
    identical(@holds, old @holds)
  }
  claim every pub method except [take_snapshot, drop_snapshot, erase, settle, correct] {
    identical(@snapshots, old @snapshots)
  }
  // A request stays until it's withdrawn, and none is recorded unasked.
  claim every pub method except [withdraw_request] {
    (old @register.requests).is_prefix_of(@register.requests)
  }
  claim every pub method except [record_request, record_register, withdraw_request] {
    identical(@register, old @register)
  }
  // Whatever got into the empty views would be in every replay, where no erasure could reach it.
  claim every method { identical(@empty_views, old @empty_views) }

// Takes each view by its name, as it is before any event. An erasure can't remove what's already in
// one.
pub fn History.new(take empty_views: Map<Text, State>) -> History<Event, State> {
  claim result.entries.is_empty() and identical(result.empty_views, old empty_views)
  claim result.snapshots.is_empty()
  claim result.register.requests.is_empty()
  claim result.holds.on_subjects.is_empty() and result.holds.on_ranges.is_empty()

  holds = Holds<Event.Subject> { on_subjects: Map(), on_ranges: [] }
  register = IndexedRegister<Event.Subject> {}
  History { entries: [], views: empty_views, snapshots: [], holds, register, empty_views }
}

// Adds an event to the end of the log, updates the views, and returns its position. If it's about
// someone on the register, the log may get its stand-in or a blank, so store what's at that
// position and not the event.
pub fn History.append(edit self, take event: Event) -> ignorable Size {
  spec before = old self
  spec whole = Entry<Event>.original(old event)

  claim result == before.entries.size and @entries.size == result + 1
  claim identical(@entries[..result], before.entries)

  // It's erased for everyone on the register if it can be, and otherwise stored whole.
  claim if before.erases_on_arrival(whole) {
    identical(some(@entries[result]), whole.offered(@register.subjects))
  } else {
    identical(@entries[result], whole)
  }

  // One that's held, or about nobody on the register, is stored whole.
  claim if not whole.involves(@register.subjects) or before.is_held_on_arrival(whole) {
    identical(@entries[result], whole)
  }

  // What takes its place names nobody on the register, and nobody new.
  claim identical(@entries[result], whole)
    or @entries[result].is_anonymous(whole, @register.subjects)

  // Each protected total is what the whole event gives.
  claim every name, was in before.views {
    advanced(was, whole) is some(full)
      and are_same_totals(full.protected_totals(), @views[name].protected_totals())
  }

  entry: Entry<Event> = :original(event)
  if not @register.subjects.is_empty() and entry.concerns_any(@register.subjects) {
    @push_late(entry)
  } else {
    @push(entry)
  }

  @entries.size - 1
}

fn History.push(edit self, take entry: Entry<Event>) {
  advance(edit @views, entry)
  @entries.push(entry)
  prove identical(@entries[..@entries.size - 1], old @entries)
}

// Returns the positions of the events that concern any of these subjects, in order.
pub fn History.events_about(self, subjects: [Event.Subject]) -> List<Size> {
  claim is_increasing(result)
  claim every position: Size {
    result.has(position)
      == (@entries.get(position) is some(entry) and entry.involves(Set.of(subjects)))
  }

  chosen = Set.of(subjects)
  var positions = List<Size>()
  for position, entry in @entries {
    if entry.concerns_any(chosen) { positions.push(position) }
  }

  positions
}
