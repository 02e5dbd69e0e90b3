import bytes
import forget { HeldEvent, History, Saved }
import json
import ./helpers { report }
import ./shop { Event, altered_revenue, empty_views, history_of, listed, sign_up }

test "late events are erased as they arrive, until the request is withdrawn" {
  var history = history_of([sign_up(7), :paid(7, 1200), sign_up(8)])
  history.take_snapshot()
  history.record_request("R1", 7)
  _ = history.settle()
  expect history.append(:paid(7, 300)) == 3
  expect history.append(sign_up(7)) == 4
  expect history.entries[3..] == [:stand_in(:paid(none, 300)), :blank]
  expect history.views["emails"] == :emails(["8@mail"]) and history.views["sales"] == :sales(1500)
  expect listed(history) == "R1 for 7 is done"

  expect history.withdraw_request("R1")
  expect not history.withdraw_request("R1")
  saved = json.encode(history.to_saved())
  expect not saved.contains("R1") and not saved.contains("7")
  expect history.append(sign_up(7)) == 5
  expect history.entries[5] == :original(sign_up(7))
}

test "a subject stays on the register while any of their requests does" {
  var history = history_of([])
  history.record_request("R1", 7)
  history.record_request("R2", 7)
  expect history.withdraw_request(each("R1", "R2"))
  history.append(sign_up(7))
  expect history.entries == [:blank]
}

test "a late event that's held is stored whole, and is settled after the release" {
  var history = history_of([sign_up(7), :paid(7, 1200)])
  history.hold_events("audit", 1, 3)
  history.record_request("R1", 7)
  held = HeldEvent { position: 1, holds: ["audit"] }
  expect history.settle().requests == [report("R1", [0], :held([held]))]
  history.append(:paid(7, 100))
  history.append(:paid(7, 50))
  expect history.entries[2..] == [:original(:paid(7, 100)), :stand_in(:paid(none, 50))]

  saved = json.encode(history.to_saved())
  history = History.restore(empty_views(), json.decode<Saved<Event>>(saved))
  expect history.release_hold("audit")
  expect listed(history) == "R1 for 7 is open"
  expect history.settle().requests == [report("R1", [1, 2], :done)]
  expect history.views["sales"] == :sales(1350)
}

test "a late event that a total needs is stored whole, and reopens the request" {
  var history = history_of([])
  history.record_request("R1", 7)
  expect listed(history) == "R1 for 7 is done"
  history.append(:voucher(7, 500))
  expect history.views["sales"] == :sales(500) and listed(history) == "R1 for 7 is open"
  expect history.settle().requests
    == [report("R1", [], :refused(:alters_totals(altered_revenue(500, 0, position: 1))))]

  history.append(:voucher(7, -500))
  expect history.entries == [:original(:voucher(7, 500)), :original(:voucher(7, -500))]
  expect history.settle().requests == [report("R1", [0, 1], :done)]
  expect history.views["sales"] == :sales(0)
}

test "a late event is stored whole if its stand-in is bad, or its subject is held" {
  var history = history_of([])
  history.record_request("R1", 7)
  history.append(:note(7))
  history.hold_subject("lawsuit", 7)
  history.append(sign_up(7))
  expect history.entries == [:original(:note(7)), :original(sign_up(7))]
  expect listed(history) == "R1 for 7 is open"
}

test "restoring erases nothing, and late events are still erased afterward" {
  var history = history_of([sign_up(7)])
  history.record_request("R1", 7)
  history = History.restore(empty_views(), history.to_saved())
  history.append(sign_up(7))
  expect history.entries == [:original(sign_up(7)), :blank]
}

test "a hold with no end keeps a late event whole, after saving in either format" {
  var history = history_of([sign_up(7)])
  history.hold_events("audit", 1, Size.largest())
  history.record_request("R1", 7)
  from_json = json.decode<Saved<Event>>(json.encode(history.to_saved()))
  from_bytes =
    bytes.try_decode<Saved<Event>>(bytes.encode(history.to_saved())) else panic("it can't be read")
  history = History.restore(empty_views(), each(from_json, from_bytes))

  history.append(:paid(7, 300))
  expect history.entries[1] == :original(:paid(7, 300))
  held = HeldEvent { position: 1, holds: ["audit"] }
  expect history.settle().requests == [report("R1", [0], :held([held]))]
}
