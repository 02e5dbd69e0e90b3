import forget { ReferenceTaken }
import ./shop { history_of, listed, sign_up }

test "recording erases nothing, and repeating it changes nothing" {
  var history = history_of([sign_up(7), :paid(7, 1200), sign_up(8)])
  before = copy history.entries
  history.record_request("R1", 7)
  history.record_request("R1", 7)
  expect listed(history) == "R1 for 7 is open" and history.entries == before
}

test "a reference that's taken for another subject is refused and named" {
  var history = history_of([])
  history.record_request("R1", 7)
  expect history.record_request("R1", 8) fails ReferenceTaken { reference: "R1" }
  expect listed(history) == "R1 for 7 is done"
  expect "{ReferenceTaken { reference: "R1" }}" == "the reference R1 is taken for another subject"
}

test "a plain erasure records no request, but can leave one done" {
  var history = history_of([sign_up(7), sign_up(8), sign_up(9)])
  history.record_request("R1", 7)
  history.record_request("R2", 8)
  history.record_request("R3", 7)
  _ = history.erase([7, 9])
  expect listed(history) == "R1 for 7 is done, R2 for 8 is open, R3 for 7 is done"
}

test "withdrawing keeps the other requests in order, and frees the reference" {
  var history = history_of([sign_up(7)])
  for (reference, customer) in [("R4", 7), ("R3", 8), ("R2", 7), ("R1", 9)] {
    history.record_request(reference, customer)
  }

  expect history.withdraw_request("R4")
  expect not history.withdraw_request("R4")
  history.record_request("R4", 6)
  expect listed(history) == "R3 for 8 is done, R2 for 7 is open, R1 for 9 is done, R4 for 6 is done"
}

test "references are compared exactly, and one may be empty" {
  var history = history_of([])
  for (reference, customer) in [("R1", 6), ("r1", 7), ("R1 ", 8), ("", 9)] {
    history.record_request(reference, customer)
  }

  expect history.withdraw_request("r1")
  expect listed(history) == "R1 for 6 is done, R1  for 8 is done,  for 9 is done"
  expect history.record_request("", 6) fails ReferenceTaken { reference: "" }
}
