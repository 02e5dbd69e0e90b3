// Rules that span several calls. Nothing calls these functions, which are only here to be proved.

pub module

// In a `pub module`, this covers forget too, so each of its indexes and sums has to be proved safe.
// It can't go in forget.stet: an importer's release would reject the guards whose proofs use
// claims.
must only panic explicitly

import ./forget {
  Correction, CorrectionRefusal, Erasable, History, Receipt, Redaction, Refusal, Settlement,
  SnapshotPastEnd, View,
}

// A history that was saved can always be restored, into any views, and loses no event, hold,
// snapshot or request.
pub fn save_and_restore<Event: Erasable, State: View<Event>>(
  history: History<Event, State>,
  take empty_views: Map<Text, State>,
) -> History<Event, State> fails SnapshotPastEnd {
  claim succeeds
    and identical(result.entries, history.entries)
    and identical(result.holds, history.holds)
  claim succeeds and every position: Size {
    result.is_held(position) == history.is_held(position)
      and result.has_snapshot(position) == history.has_snapshot(position)
  }

  claim succeeds and identical(result.to_register().requests, history.to_register().requests)

  History.restore(empty_views, history.to_saved())
}

// A request is called done exactly when the searches find no event or snapshot about its subject.
pub fn list_and_search<Event: Erasable, State: View<Event>>(
  history: History<Event, State>,
  index: Size,
) -> Bool {
  claim result

  requests = history.requests()
  request = requests.get(index) else return true
  events = history.events_about([request.subject])
  snapshots = history.snapshots_about([request.subject])

  (request.state is :done) == (events.is_empty() and snapshots.is_empty())
}

// Those whose erasure was complete stay forgotten, whatever comes of a later erasure. This asks
// the way that a program would, so it covers the searches too.
pub fn erase_twice<Event: Erasable, State: View<Event>>(
  edit history: History<Event, State>,
  earlier: [Event.Subject],
  later: [Event.Subject],
) -> Receipt fails Refusal {
  claim if succeeds and result.is_complete() {
    every position: Size {
      not history.events_about(earlier).has(position)
        and not history.snapshots_about(earlier).has(position)
    }
  }

  receipt = history.erase(earlier)
  _ = history.erase(later) catch _ {}
  receipt
}

// An erasure is safe to repeat: it isn't refused the second time, and changes no more events.
pub fn erase_again<Event: Erasable, State: View<Event>>(
  edit history: History<Event, State>,
  subjects: [Event.Subject],
) -> ProofOnly<Bool> fails Refusal {
  claim if succeeds { result }

  _ = history.erase(subjects)
  spec erased = history.entries
  prove identical(history.erased_log(Set.of(subjects)), erased)
  _ = history.erase(subjects) catch _ { return proof_only(false) }
  proof_only(identical(history.entries, erased))
}

// Settling again, when nothing has changed, erases nothing more.
pub fn settle_again<Event: Erasable, State: View<Event>>(
  edit history: History<Event, State>,
) -> ProofOnly<Bool> {
  claim result

  _ = history.settle()
  spec settled = history
  _ = history.settle()
  proof_only(identical(history, settled))
}

// A correction is safe to repeat too.
pub fn correct_again<Event: Erasable, State: View<Event>>(
  edit history: History<Event, State>,
  position: Int,
  event: Event,
) -> ProofOnly<Bool> fails CorrectionRefusal {
  claim if succeeds { result }

  _ = history.correct(position, event)
  spec corrected = history.entries
  prove identical(history.corrected_log(position, event), corrected)
  _ = history.correct(position, event) catch _ { return proof_only(false) }
  proof_only(identical(history.entries, corrected))
}

// No correction brings back those whose erasure was complete.
pub fn erase_and_correct<Event: Erasable, State: View<Event>>(
  edit history: History<Event, State>,
  subjects: [Event.Subject],
  position: Int,
  event: Event,
) -> Receipt fails Refusal {
  claim if succeeds and result.is_complete() {
    every at: Size {
      not history.events_about(subjects).has(at) and not history.snapshots_about(subjects).has(at)
    }
  }

  receipt = history.erase(subjects)
  _ = history.correct(position, event) catch _ {}
  receipt
}

// A preview gives the receipt or the refusal that the erasure then does.
pub fn preview_and_erase<Event: Erasable, State: View<Event>>(
  edit history: History<Event, State>,
  subjects: [Event.Subject],
) -> Bool {
  claim result

  foreseen: Outcome = :done(history.preview(subjects)) catch refusal { :refused(refusal) }
  outcome: Outcome = :done(history.erase(subjects)) catch refusal { :refused(refusal) }
  foreseen == outcome
}

type Outcome = done(Receipt) | refused(Refusal)

// Whatever arrives between two readings of the log's size can be held, however much or little that
// is. This file's `must` line rules out a panic.
pub fn append_and_hold<Event: Erasable, State: View<Event>>(
  edit history: History<Event, State>,
  events: [Event],
  name: Str,
) {
  claim every position in old history.entries.size..history.entries.size {
    history.is_held_by(name, position)
  }

  start = history.entries.size
  for event in events { history.append(event) }
  history.hold_events(name, start, history.entries.size)
}

// The prover's sample types are always equal to themselves, which a NaN isn't. This call has an
// erasure's claims proved for events and views that hold floats too.
pub fn erase_readings(edit history: History<Reading, Latest>, subjects: [Int]) -> Receipt
    fails Refusal {
  history.erase(subjects)
}

// The same goes for appending and settling.
pub fn settle_readings(edit history: History<Reading, Latest>, late: Reading) -> Settlement {
  history.append(late)
  history.settle()
}

// And for a correction.
pub fn correct_reading(
  edit history: History<Reading, Latest>,
  position: Int,
  reading: Reading,
) -> Correction fails CorrectionRefusal {
  history.correct(position, reading)
}

pub data Reading { people: List<Int>, value: F64 }

pub Reading is Erasable {
  Subject = Int

  fn subjects(self) -> List<Int> { @people }
  fn without(self, subject: Int) -> Redaction<Reading> {
    :stand_in(Reading { ..self, people: @people.filter(person => person != subject) })
  }
}

pub data Latest { value: F64 }

pub Latest is View<Reading> {
  fn apply(edit self, event: Reading) { @value = event.value }
  fn protected_totals(self) -> Map<Text, Int> { Map() }
}
