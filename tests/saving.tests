import forget { Entry, History, Holds, Receipt, Saved, Snapshot, SnapshotPastEnd, View }
import json
import ./helpers { reads_back }
import ./shop { Event, Report, ann, bob, empty_views, history_of, sign_up }

fn restored(saved: Saved<Event>) -> History<Event, Report> { History.restore(empty_views(), saved) }

test "a history reads back from JSON and from bytes, without what was erased" {
  var history = history_of([:signed_up(ann, "ann@mail"), :signed_up(bob, "bob@mail")])
  history.take_snapshot()
  history.append(:paid(ann, 500))
  history.take_snapshot()
  history.hold_subject("lawsuit", bob)
  history.hold_events("audit", 1, 2)
  _ = history.erase([ann])

  saved = history.to_saved()
  text = json.encode(saved)
  expect not text.contains("ann") and not text.contains("{ann}") and text.contains("bob@mail")
  expect reads_back(saved)

  again = restored(saved)
  expect again.entries == history.entries and again.holds == history.holds
  expect again.views == history.views and again.snapshots == history.snapshots
}

test "a receipt can be saved, and doesn't name its subject" {
  var history = history_of([:signed_up(ann, "ann@mail"), :paid(ann, 500)])
  history.hold_events("audit", 1, 2)
  receipt = history.erase([ann])
  expect reads_back(receipt)
  expect not json.encode(receipt).contains("ann") and not json.encode(receipt).contains("{ann}")
}

test "snapshot positions may be out of order or repeated, but not past the end" {
  var saved = history_of([:opened, :opened]).to_saved()
  saved.snapshot_positions = [2, 0, 2]
  expect restored(saved).snapshots.map(snapshot => snapshot.position) == [0, 2]
  saved.snapshot_positions = [3, 1]
  expect restored(saved) fails SnapshotPastEnd { position: 3, log_size: 2 }
}

test "a saved log isn't read if its holds are missing, or one is back to front" {
  start = `{"entries":[],"snapshot_positions":[]`
  hold = `,"holds":{"on_subjects":[],"on_ranges":[{"name":"audit","start":4,"end":5}]}}`
  expect json.try_decode<Saved<Event>>(start + hold) is not none
  expect json.try_decode<Saved<Event>>(start + hold.replace("5", "3")) is none
  expect json.try_decode<Saved<Event>>(start + "}") is none
}

test "a hold on events that are still to come is in force after a restore" {
  start = each(8, 1000)
  var history = history_of([])
  history.hold_events("audit", start, start + 1)
  history.hold_subject("lawsuit", bob)
  history = restored(json.decode<Saved<Event>>(json.encode(history.to_saved())))

  for _ in 0..=start { history.append(:paid(ann, 1)) }
  history.append(:paid(bob, 1))
  expect history.erase([ann, bob]).held_events.map(held => held.position) == [start, start + 1]
}

test "any log and any holds read back" (entries: List<Entry<Event>>, holds: Holds<Int>) {
  saved = Saved<Event> { entries, snapshot_positions: [entries.size], holds }
  expect reads_back(saved)

  // Drawn amounts could overflow the revenue.
  views = empty_views().filter((name, _) => name != "sales")
  expect History.restore(views, saved).to_saved() == saved
}

// Has both a mailing list and the revenue, so that two views can differ in just one of them.
data Branch { members: List<Int> = [], revenue: Int = 0 }

Branch is View<Event> {
  fn apply(edit self, event: Event) {
    if event is :signed_up(customer, _) { @members.push(customer) }
    if event is :paid(_, cents) { @revenue += cents }
  }

  fn protected_totals(self) -> Map<Text, Int> { Map.of_pairs([("revenue", @revenue)]) }
}

test "a history can be restored into more views than it had, and its snapshots get them too" {
  var views: Map<Text, Branch> = Map.of_pairs([("first", Branch {})])
  var history = History<Event, Branch>.new(views)
  for event in [sign_up(7), :paid(7, 1200), sign_up(8)] { history.append(event) }
  history.take_snapshot()
  _ = history.erase([7])

  views["second"] = Branch { revenue: 100 }
  again = History<Event, Branch>.restore(views, history.to_saved())
  expect again.views == Map.of_pairs([
    ("first", Branch { members: [8], revenue: 1200 }),
    ("second", Branch { members: [8], revenue: 1300 }),
  ])

  expect again.snapshots == [Snapshot { position: 3, views: again.views }]
}
