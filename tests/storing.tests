// Writing an entry, a snapshot or the holds by itself.
import bytes { Bytes }
import forget { Entry, Erasable, History, Holds, Redaction, Snapshot, View }
import json { Json }
import ./helpers { Person, reads_back }
import ./shop { Event, Report, history_of, sign_up }

test "entries, a snapshot and the holds are each written alone, without whoever was erased" {
  var history = history_of([sign_up(7), :paid(7, 1200), :paid(8, 300)])
  history.take_snapshot()
  _ = history.erase([7])
  history.hold_subject("suit", 8)
  history.hold_events("audit", 0, 2)

  expect history.entries.all(entry => reads_back(entry))
  expect reads_back(history.snapshots[0]) and reads_back(history.holds)
  expect history.entries.map(entry => json.encode(entry))
    == [`"blank"`, `{"stand_in":{"paid":[null,1200]}}`, `{"original":{"paid":[8,300]}}`]
  expect json.encode(history.snapshots[0])
    == `{"position":3,"views":{"sales":{"sales":1500},"emails":{"emails":[]},`
      + `"introducers":{"introducers":[]}}}`
  expect json.encode(history.holds)
    == `{"on_subjects":[[8,["suit"]]],"on_ranges":[{"name":"audit","start":0,"end":2}]}`
}

test "every field that a history shows reads back, alone or in a list" (
  entries: List<Entry<Event>>,
  snapshots: List<Snapshot<Report>>,
  by_number: Holds<Int>,
  by_name: Holds<Text>,
  by_case: Holds<Person>,
) {
  expect reads_back(entries) and entries.all(entry => reads_back(entry))
  expect reads_back(snapshots) and snapshots.all(snapshot => reads_back(snapshot))
  expect reads_back(by_number) and reads_back(by_name) and reads_back(by_case)
}

// No format can write this, since its field is private and it has no line.
type Badge { number: Int }

// This event can be written, though its subjects and its view can't.
data Visit is Json, Bytes { number: Int }

Visit is Erasable {
  Subject = Badge

  fn subjects(self) -> List<Badge> { [Badge { number: @number }] }
  fn without(self, _badge: Badge) -> Redaction<Visit> { :blank }
}

data Lobby { badges: List<Badge> = [] }

Lobby is View<Visit> {
  fn apply(edit self, event: Visit) { @badges.append(event.subjects()) }
  fn protected_totals(self) -> Map<Text, Int> { Map() }
}

test "an entry can be written even if the ids and the views can't" {
  var history = History<Visit, Lobby>.new(Map.of_pairs([("lobby", Lobby {})]))
  history.append(Visit { number: 7 })
  expect reads_back(history.entries[0])
}

// This event can't be written, though its subjects and its view can.
type Swipe { badge: Badge }

Swipe is Erasable {
  Subject = Int

  fn subjects(self) -> List<Int> { [@badge.number] }
  fn without(self, _number: Int) -> Redaction<Swipe> { :blank }
}

data Turnstile { count: Int = 0 }

Turnstile is View<Swipe> {
  fn apply(edit self, _event: Swipe) { @count += 1 }
  fn protected_totals(self) -> Map<Text, Int> { Map() }
}

test "events that can't be written are still erased, and the snapshots and holds can be written" {
  var history = History<Swipe, Turnstile>.new(Map.of_pairs([("gate", Turnstile {})]))
  for number in [7, 8] { history.append(Swipe { badge: Badge { number } }) }
  history.take_snapshot()
  history.hold_subject("suit", 8)
  expect history.erase([7, 8]).blanked == [0]
  expect reads_back(history.snapshots[0]) and reads_back(history.holds)
}
