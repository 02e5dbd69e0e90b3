import forget { HeldEvent, History, Saved, Settlement }
import json
import ./helpers { reads_back, repeated, report }
import ./shop { Event, Report, altered_revenue, empty_views, history_of, listed, sign_up }

// Records R1 for the first customer, R2 for the second, and so on.
fn record(edit history: History<Event, Report>, customers: [Int]) {
  for index, customer in customers { history.record_request("R{index + 1}", customer) }
}

test "settling erases an open request's subject, and then has nothing to report" {
  var history = history_of([sign_up(7), :paid(7, 1200), sign_up(8)])
  history.take_snapshot()
  record(edit history, [7])
  expect history.settle()
    == Settlement { requests: [report("R1", [0, 1], :done)], rebuilt_snapshots: [3] }
  expect history.views["emails"] == :emails(["8@mail"]) and history.views["sales"] == :sales(1200)
  expect history.settle() == Settlement { requests: [], rebuilt_snapshots: [] }
}

test "troublesome subjects don't stop the rest" {
  var history = history_of([sign_up(7), :voucher(8, 500), sign_up(8), sign_up(9), :note(6)])
  record(edit history, [7, 8, 9, 6])
  expect history.settle().requests == [
    report("R1", [0], :done),
    report("R2", [], :refused(:alters_totals(altered_revenue(500, 0, position: 5)))),
    report("R3", [3], :done),
    report("R4", [], :refused(:bad_stand_in(4))),
  ]

  expect history.entries
    == [:blank, :original(:voucher(8, 500)), :original(sign_up(8)), :blank, :original(:note(6))]
  expect listed(history) == "R1 for 7 is done, R2 for 8 is open, R3 for 9 is done, R4 for 6 is open"
}

test "subjects whose vouchers cancel out are erased together" {
  var history = history_of([:voucher(7, 500), :voucher(8, -500)])
  record(edit history, [7, 8])
  expect history.settle().requests == [report("R1", [0], :done), report("R2", [1], :done)]
}

test "with a snapshot between their vouchers, each gets their own refusal" {
  var history = history_of([:voucher(7, 500)])
  history.take_snapshot()
  history.append(:voucher(8, -500))
  record(edit history, [7, 8])
  before = history.to_saved()
  settlement = history.settle()
  expect settlement.requests == [
    report("R1", [], :refused(:alters_totals(altered_revenue(500, 0, position: 1)))),
    report("R2", [], :refused(:alters_totals(altered_revenue(0, 500, position: 2)))),
  ]

  expect settlement.rebuilt_snapshots.is_empty() and history.to_saved() == before
}

test "each of a subject's requests is reported, and one that was already done isn't" {
  var history = history_of([sign_up(7), :paid(7, 1200)])
  history.hold_events("audit", 1, 2)
  record(edit history, [7, 8, 7])
  held = HeldEvent { position: 1, holds: ["audit"] }
  expect history.settle().requests
    == [report("R1", [0], :held([held])), report("R3", [0], :held([held]))]
}

test "a subject who is both held and refused is reported as refused" {
  var history = history_of([sign_up(7), :voucher(7, 500)])
  history.hold_events("audit", 0, 1)
  record(edit history, [7])
  expect history.settle().requests
    == [report("R1", [], :refused(:alters_totals(altered_revenue(500, 0, position: 2))))]
}

test "a report can be saved, and names no subject" {
  var history = history_of([sign_up(771), sign_up(772), :voucher(773, 500), :note(774)])
  history.hold_subject("lawsuit", 772)
  record(edit history, [771, 772, 773, 774])
  settlement = history.settle()
  expect reads_back(settlement)
  expect not json.encode(settlement).contains("77")
}

test "two subjects whose vouchers cancel out aren't refused, and then erased by the next call" {
  var history = history_of([:voucher(6, 300), :voucher(7, 500), :voucher(8, -500), sign_up(9)])
  record(edit history, [6, 7, 8, 9])
  first = history.settle()
  outcomes = first.requests.map(given => given.outcome)
  expect outcomes is [:refused(_), :done, :done, :done]
    | [:refused(_), :refused(_), :refused(_), :done]

  expect history.settle() == repeated(first)
  expect history.views["sales"] == :sales(300)
}

test "beside a held subject, settling a restored history erases nothing more" {
  var history = history_of([
    :voucher(1, 300),
    :voucher(2, -300),
    :voucher(3, -300),
    sign_up(4),
    :voucher(5, 300),
    sign_up(6),
  ])

  history.hold_subject("suit", 1)
  record(edit history, [1, 2, 3, 4, 5, 6])
  first = history.settle()
  expect first.requests.map(given => given.outcome) is [:held(_), _, _, :done, _, :done]

  saved = json.decode<Saved<Event>>(json.encode(history.to_saved()))
  var restored = History<Event, Report>.restore(empty_views(), saved)
  expect restored.settle() == repeated(first) and restored.entries == history.entries
  expect restored.views["sales"] == :sales(0)
}

test "a chain of referrals is settled on each side of a held link, and then across it" {
  var history = history_of([:referred(3, 1), :referred(1, 4), :referred(4, 2), :voucher(5, 500)])
  history.hold_events("audit", 1, 2)
  record(edit history, [1, 2, 3, 4, 5])
  held = HeldEvent { position: 1, holds: ["audit"] }
  refused = report("R5", [], :refused(:alters_totals(altered_revenue(500, 0, position: 4))))
  expect history.settle().requests == [
    report("R1", [0], :held([held])),
    report("R2", [2], :done),
    report("R3", [0], :done),
    report("R4", [2], :held([held])),
    refused,
  ]

  expect history.release_hold("audit")
  expect history.settle().requests == [report("R1", [1], :done), report("R4", [1], :done), refused]
}

type Cents = Int where -2 <= it <= 2
type Customer = Int where 0 <= it < 12

// With so many small amounts, who can be erased depends on how they're grouped.
test "settling again repeats each outcome, however the vouchers cancel out" (
  amounts: [Cents; 12],
  held: [Customer; 2],
  asking_first: Customer,
) {
  var history = history_of([])
  for customer, cents in amounts { history.append(:voucher(customer, cents)) }
  for customer in held { history.hold_subject("suit", customer) }
  record(edit history, List.filled_by(12, index => (asking_first + 5 * index) % 12))

  first = history.settle()
  saved = history.to_saved()
  var restored = History<Event, Report>.restore(empty_views(), saved)
  expect history.settle() == repeated(first) and history.to_saved() == saved
  expect restored.settle() == repeated(first) and restored.to_saved() == saved
}
