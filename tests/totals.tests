import forget { AlteredTotal, History, Refusal, View }
import ./shop { Event, altered_revenue, ann, bob, history_of }

fn refusal_of<State: View<Event>>(edit history: History<Event, State>) -> Refusal? {
  _ = history.erase([ann]) catch refusal { return refusal }
  none
}

test "an erasure that would alter a total names it, and changes nothing" {
  var history = history_of([:signed_up(ann, "ann@mail"), :paid(ann, 500)])
  history.take_snapshot()
  history.append(:voucher(ann, 30))
  before = copy history
  expect refusal_of(edit history) == :alters_totals(altered_revenue(530, 500, position: 3))
  expect history.entries == before.entries and history.views == before.views
  expect history.snapshots == before.snapshots
  expect history.preview([ann]) fails :alters_totals(_)
}

test "a refusal reads as a sentence" {
  expect "{Refusal.alters_totals(altered_revenue(530, 500, position: 3))}"
    == "the erasure would alter revenue in sales from 530 to 500 at position 3"
  expect "{Refusal.bad_stand_in(4)}" == "the stand-in for event 4 isn't anonymous"
}

test "changes that cancel out are allowed, unless a snapshot falls between them" {
  var history = history_of([:voucher(ann, 30)])
  history.take_snapshot()
  history.append(:voucher(ann, -30))
  expect refusal_of(edit history) == :alters_totals(altered_revenue(30, 0, position: 1))
  history.drop_snapshot(1)
  expect history.erase([ann]).blanked == [0, 1]
}

test "subjects who can't be erased one at a time may be erased together" {
  var history = history_of([:voucher(ann, 30), :voucher(bob, -30)])
  expect history.erase([each(ann, bob)]) fails :alters_totals(_)
  expect history.erase([ann, bob]).blanked == [0, 1]
}

test "a bad stand-in is named before an altered total, even one from an earlier event" {
  var history = history_of([:voucher(7, 500), :referred(7, 8)])
  expect history.erase([7]) fails :bad_stand_in(1)
  expect history.erase([8]).blanked == [1]
  expect history.erase([7]) fails :alters_totals(altered_revenue(500, 0, position: 2))
}

test "a total may change where there's no snapshot, even just after a held event" {
  var history = history_of([:voucher(7, 500), :paid(8, 100), :voucher(7, -500)])
  history.hold_events("audit", 1, 2)
  expect history.views["sales"] == :sales(100) and history.views_at(2)["sales"] == :sales(600)
  receipt = history.erase([7])
  expect receipt.blanked == [0, 2] and receipt.is_complete()
  expect history.views["sales"] == :sales(100) and history.views_at(2)["sales"] == :sales(100)
}

// Has a total for each payer, so its totals come and go.
data Balances { cents: Map<Text, Int> = Map() }

Balances is View<Event> {
  fn apply(edit self, event: Event) {
    :paid(customer, cents) = event else return
    @cents.get_or_insert(if customer is some(id) { "{id}" } else { "unknown" }, 0) += cents
  }

  fn protected_totals(self) -> Map<Text, Int> { @cents }
}

test "a total may vanish or appear only if it's 0, and each one that's altered is named" {
  var history = History<Event, Balances>.new(Map.of_pairs([("books", Balances {})]))
  history.append(:paid(ann, 5))
  expect refusal_of(edit history) == :alters_totals([
    AlteredTotal { view: "books", total: "{ann}", position: 1, before: 5, after: 0 },
    AlteredTotal { view: "books", total: "unknown", position: 1, before: 0, after: 5 },
  ])

  history.append(:paid(ann, -5))
  expect history.erase([ann]).replaced == [0, 1]
  expect history.views["books"].cents.keys() == ["unknown"]
}
