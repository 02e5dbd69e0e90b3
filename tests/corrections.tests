import bytes
import forget { Correction, CorrectionRefusal, HeldEvent, History, Saved }
import json
import ./helpers { reads_back }
import ./shop { Event, Report, altered_revenue, empty_views, history_of }

fn report(rebuilt_snapshots: [Size], changed_views: [Text]) -> Correction {
  Correction { rebuilt_snapshots, changed_views }
}

// Returns why a correction is refused, and checks that it changes nothing.
fn refusal_of(history: History<Event, Report>, position: Int, event: Event) -> CorrectionRefusal {
  var tried = copy history
  _ = tried.correct(position, event) catch refusal {
    expect tried.to_saved() == history.to_saved()
    expect tried.views == history.views and tried.snapshots == history.snapshots
    return refusal
  }

  panic("the correction was made")
}

const mistyped: Event = :signed_up(7, "nan@example.com")
const corrected: Event = :signed_up(7, "ann@example.com")

test "a mistyped address is put right in the log, the view and the snapshot" {
  var history = history_of([mistyped, :paid(7, 1200)], snapshots: [2])
  expect history.correct(0, corrected) == report([2], ["emails"])
  expect history.views["emails"] == :emails(["ann@example.com"])
  expect history.snapshots[0].views["emails"] == :emails(["ann@example.com"])
  expect history.entries == [:original(corrected), :original(:paid(7, 1200))]
  expect history.views["sales"] == :sales(1200)
}

test "a corrected history is saved without the mistake, corrected again and erased" {
  var history = history_of([mistyped, :paid(7, 1200)], snapshots: [2])
  _ = history.correct(0, corrected)
  saved = json.encode(history.to_saved())
  expect not saved.contains("nan@example.com")
  expect not bytes.encode(history.to_saved()).contains("nan@example.com")

  history = History.restore(empty_views(), json.decode<Saved<Event>>(saved))
  expect history.correct(0, corrected) == report([2], [])
  receipt = history.erase([7])
  expect receipt.blanked == [0] and receipt.replaced == [1] and receipt.is_complete()
}

test "a report can be saved, and gives only positions and the names of views" {
  var history = history_of([mistyped], snapshots: [1])
  correction = history.correct(0, corrected)
  expect json.encode(correction) == `{"rebuilt_snapshots":[1],"changed_views":["emails"]}`
  expect reads_back(correction)
}

test "only the snapshots after the corrected event are rebuilt" {
  events: List<Event> = [corrected, :signed_up(8, "obb@example.com"), :paid(8, 300)]
  var history = history_of(events, snapshots: [0, 1, 2, 3])
  before = copy history.snapshots
  expect history.correct(1, :signed_up(8, "bob@example.com")) == report([2, 3], ["emails"])
  expect history.snapshots[..2] == before[..2]
  expect history.snapshots[each(2, 3)].views["emails"]
    == :emails(["ann@example.com", "bob@example.com"])
}

fn two_payments() -> History<Event, Report> {
  history_of([:bought(7, 1200, "boots"), :bought(8, 300, "scoks")], snapshots: [1])
}

test "a payment's amount can't be corrected, but its memo can" {
  var history = two_payments()
  expect refusal_of(history, 0, :bought(7, 1300, "boots"))
    == :alters_totals(altered_revenue(1200, 1300, position: 1))
  expect refusal_of(history, 1, :bought(8, 200, "scoks"))
    == :alters_totals(altered_revenue(1500, 1400, position: 2))
  expect history.correct(1, :bought(8, 300, "socks")) == report([], [])
  expect history.entries[1] == :original(:bought(8, 300, "socks"))
}

test "a position outside the log is refused and named" {
  position = each(2, -1, Int.min_value(), Int.max_value())
  expect refusal_of(two_payments(), position, corrected) == :outside_log(position)
  expect refusal_of(history_of([]), 0, corrected) == :outside_log(0)
}

test "someone who was named by mistake is no longer found" {
  var history = history_of([:introduced(8, 9)], snapshots: [1])
  expect history.correct(0, :introduced(8, none)) == report([1], [])
  expect history.events_about([9]).is_empty() and history.snapshots_about([9]).is_empty()
  expect history.events_about([8]) == [0] and history.snapshots_about([8]) == [1]
}

test "a held event can't be corrected until all its holds are released" {
  var history = history_of([:introduced(8, 9)], snapshots: [1])
  history.hold_subject("lawsuit", 9)
  history.hold_events("audit", 0, 1)
  expect refusal_of(history, 0, :introduced(8, none))
    == :held(HeldEvent { position: 0, holds: ["audit", "lawsuit"] })

  (first, last) = each(("audit", "lawsuit"), ("lawsuit", "audit"))
  expect history.release_hold(first)
  expect refusal_of(history, 0, :introduced(8, none))
    == :held(HeldEvent { position: 0, holds: [last] })
  expect history.release_hold(last)
  expect history.correct(0, :introduced(8, none)) == report([1], [])
}

test "a hold on a later event doesn't stop a correction" {
  var history = history_of([mistyped, :paid(7, 1200)], snapshots: [2])
  history.hold_events("audit", 1, 2)
  expect history.correct(0, corrected) == report([2], ["emails"])
}

test "a correction can't bring back someone who was erased" {
  var history = history_of([mistyped, :paid(7, 1200), :introduced(8, none)], snapshots: [3])
  expect history.erase([7]).is_complete()
  expect refusal_of(history, 0, corrected) == :blanked(0)
  expect refusal_of(history, 1, :paid(7, 1200)) == :adds_subject(1)
  expect refusal_of(history, 2, :introduced(8, 7)) == :adds_subject(2)
}

test "a stand-in can be corrected, and is still marked as one" {
  var history = history_of([:introduced(8, 9)])
  _ = history.erase([8])
  expect history.correct(0, :introduced(none, none)) == report([], [])
  expect history.entries == [:stand_in(:introduced(none, none))]
}

test "a request stays open only if the corrected event names its subject" {
  var history = history_of([:introduced(8, 9)])
  history.record_request("R1", 8)
  history.record_request("R2", 9)
  _ = history.correct(0, :introduced(8, none))
  expect history.entries == [:original(:introduced(8, none))]
  expect history.requests().map(request => request.state) == [:open, :done]
  _ = history.settle()
  expect history.entries == [:stand_in(:introduced(none, none))]
}

test "each refusal has a message" {
  refusals: List<CorrectionRefusal> = [
    :outside_log(-1),
    :held(HeldEvent { position: 0, holds: ["audit"] }),
    :blanked(1),
    :adds_subject(2),
    :alters_totals(altered_revenue(1200, 1300, position: 1)),
  ]
  expect refusals.map(refusal => "{refusal}") == [
    "position -1 is outside the log",
    "event 0 is held for audit",
    "event 1 was blanked",
    "the correction would add a subject to event 2",
    "the correction would alter revenue in sales from 1200 to 1300 at position 1",
  ]
}
