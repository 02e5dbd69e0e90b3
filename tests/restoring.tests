// Restoring a backup by README.md's steps. test/importer.sh checks that these are the same.
import forget { HeldEvent, History }
import json { Json }
import ./helpers { report }
import ./shop { Event, Report, empty_views, history_of, listed, sign_up }

// README.md's name for the views' type.
type Shop = Report

// What's kept apart from the backups. `corrected` has the log's entry at each corrected position.
data Kept {
  holds: forget.Holds<Int>,
  register: forget.Register<Int>,
  corrected: Map<Size, forget.Entry<Event>>,
}

Kept is Json { is_saved = true }

fn kept_of(history: History<Event, Shop>, corrected_positions: [Size]) -> Kept {
  corrected = Map.of(corrected_positions, position => (position, history.entries[position]))
  Kept { holds: history.holds, register: history.to_register(), corrected }
}

fn restore_backup(
  backup: forget.Saved<Event>,
  kept: Kept,
) -> (History<Event, Shop>, forget.Settlement) {
  // 1. Restore with today's register in place of the backup's, and no holds yet.
  no_holds = forget.Holds<Int> { on_subjects: Map(), on_ranges: [] }
  saved = forget.Saved { ..backup, holds: no_holds, register: kept.register }
  var history = History.restore(empty_views(), saved)

  // 2. Make the corrections again. A hold would refuse them.
  for position, entry in kept.corrected {
    if position < history.entries.size and entry.event() is some(event) {
      _ = history.correct(position, event)
    }
  }

  // 3. Put today's holds in place.
  history = History.restore(empty_views(), forget.Saved { ..history.to_saved(), holds: kept.holds })

  // 4. Settle last, since an erasure can't be undone.
  settlement = history.settle()
  (history, settlement)
}

test "a hold, a withdrawal and a correction that came after the backup all stand" {
  var history = history_of([sign_up(7), sign_up(6), :met([8, 9]), sign_up(5)])
  history.record_request("R1", 6)
  backup = history.to_saved()
  expect history.withdraw_request("R1")
  _ = history.correct(2, :met([8]))
  history.hold_subject("suit", 7)
  history.record_request("R2", 7)
  history.record_request("R3", 9)
  history.record_request("R4", 5)

  (restored, settlement) = restore_backup(backup, kept_of(history, [2]))
  expect restored.entries
    == [:original(sign_up(7)), :original(sign_up(6)), :original(:met([8])), :blank]

  held = HeldEvent { position: 0, holds: ["suit"] }
  expect settlement.requests == [report("R2", [], :held([held])), report("R4", [3], :done)]
  expect listed(restored) == "R2 for 7 is open, R3 for 9 is done, R4 for 5 is done"
}

test "a reference that was reused and a hold that was released are as they are now" {
  var history = history_of([sign_up(7), sign_up(8)])
  history.record_request("R1", 7)
  history.hold_events("audit", 1, 2)
  backup = history.to_saved()
  expect history.withdraw_request("R1")
  history.record_request("R1", 8)
  expect history.release_hold("audit")

  (restored, _) = restore_backup(backup, kept_of(history, []))
  expect restored.entries == [:original(sign_up(7)), :blank]
  expect restored.holds.on_subjects.is_empty() and restored.holds.on_ranges.is_empty()
  expect listed(restored) == "R1 for 8 is done"
}

test "an event that was corrected and then held comes back corrected" {
  var history = history_of([:met([8, 9])])
  backup = history.to_saved()
  _ = history.correct(0, :met([8]))
  history.hold_subject("suit", 8)
  history.record_request("R1", 9)

  (restored, _) = restore_backup(backup, kept_of(history, [0]))
  expect restored.to_saved() == history.to_saved()
}

test "a correction past the backup's end is skipped, and only a request that stands erases" {
  var history = history_of([:paid(7, 1200), sign_up(7)])
  backup = history.to_saved()
  history.append(:paid(8, 300))
  _ = history.correct(2, :paid(none, 300))
  history.record_request("R1", 7)
  _ = history.settle()

  (restored, _) = restore_backup(backup, kept_of(history, [2]))
  expect restored.entries == [:stand_in(:paid(none, 1200)), :blank]
  expect listed(restored) == "R1 for 7 is done"

  expect history.withdraw_request("R1")
  (whole, _) = restore_backup(backup, kept_of(history, [2]))
  expect whole.entries == [:original(:paid(7, 1200)), :original(sign_up(7))]
  expect whole.requests().is_empty()
}

// These are few, so that the changes meet each other.
type Customer = Int where 0 <= it <= 3
type Position = Int where 0 <= it <= 4
type Name = first | second

type Change =
  | sign_up(Customer)
  | pay(Customer)
  | meet(Customer, Customer)
  | take_snapshot
  | hold_subject(Name, Customer)
  | hold_event(Name, Position)
  | release(Name)
  | record(Name, Customer)
  | withdraw(Name)
  | drop_from_meeting(Position, Customer)
  | erase(Customer)
  | settle

fn make(change: Change, edit history: History<Event, Shop>, edit corrected: List<Size>) {
  match change {
    :sign_up(customer) => history.append(sign_up(customer))
    :pay(customer) => history.append(:paid(customer, 100))
    :meet(by, friend) => history.append(:met([by, friend]))
    :take_snapshot => history.take_snapshot()
    :hold_subject(name, customer) => history.hold_subject(name.name, customer)
    :hold_event(name, position) => history.hold_events(name.name, position, position + 1)
    :release(name) => _ = history.release_hold(name.name)
    :record(name, customer) => history.record_request(name.name, customer) catch _ {}
    :withdraw(name) => _ = history.withdraw_request(name.name)
    :drop_from_meeting(position, customer) => {
      :original(:met(named)) = (history.entries.get(position) else return) else return
      _ = history.correct(position, :met(named.filter(other => other != customer))) catch _ {
        return
      }

      corrected.push_unique(position)
    }
    :erase(customer) => _ = history.erase([customer])
    :settle => _ = history.settle()
  }
}

test "whatever came after a backup, restoring it erases just what's now to be erased" (
  earlier: List<Change>,
  later: List<Change>,
) {
  var history = history_of([:met([0, 1]), sign_up(2), :met([2, 3])])
  var corrected = List<Size>()
  for change in earlier { make(change, edit history, edit corrected) }
  backup = history.to_saved()
  for change in later { make(change, edit history, edit corrected) }

  (restored, _) = restore_backup(backup, kept_of(history, corrected))
  expect restored.holds == history.holds and restored.to_register() == history.to_register()

  asking = history.requests().map(request => request.subject)
  for position, entry in restored.entries {
    now = history.entries[position]
    is_asked = now.subjects().any(subject => asking.has(subject))
    if now is :original(_) and (not is_asked or history.holds_on(position).size > 0) {
      expect entry == now
    }

    if entry.subjects().any(subject => asking.has(subject)) {
      expect restored.holds_on(position).size > 0
    }
  }
}
