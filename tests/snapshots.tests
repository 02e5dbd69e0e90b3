import forget { History }
import ./shop { Event, Report, ann, bob, cat, empty_views, history_of }

// Has snapshots at positions 0 to 3, and Ann joins at position 1.
fn history_with_snapshots() -> History<Event, Report> {
  var history = history_of([])
  history.take_snapshot()
  for event in [Event.signed_up(bob, "bob@mail"), :signed_up(ann, "ann@mail"), :paid(bob, 70)] {
    history.append(event)
    history.take_snapshot()
  }

  history
}

test "only the snapshots after a subject's first event involve them" {
  history = history_with_snapshots()
  expect history.snapshots_about([ann]) == [2, 3]
  expect history.snapshots_about([cat]).is_empty()
}

test "those snapshots are rebuilt at the same positions" {
  var history = history_with_snapshots()
  expect history.erase([ann]).rebuilt_snapshots == [2, 3]
  expect history.snapshots_about([ann]).is_empty()
  expect history.snapshots.map(snapshot => snapshot.position) == [0, 1, 2, 3]
  expect history.snapshots[1..].all(snapshot => snapshot.views["emails"] == :emails(["bob@mail"]))
  expect history.snapshots[2].views["sales"] == :sales(0)
  expect history.snapshots[3].views["sales"] == :sales(70)
}

test "a position has one snapshot at most, which can be dropped" {
  var history = history_of([:opened])
  expect history.take_snapshot() == 1 and history.take_snapshot() == 1
  expect history.drop_snapshot(1)
  expect history.snapshots.is_empty() and not history.drop_snapshot(1)
}

test "past views are the same with or without a snapshot" {
  var history = history_with_snapshots()
  history.drop_snapshot(each(0..=3))
  expect history.views_at(0) == empty_views()
  expect history.views_at(2)["emails"] == :emails(["bob@mail", "ann@mail"])
  expect history.views_at(2)["sales"] == :sales(0)
  expect history.views_at(3) == history.views
}
