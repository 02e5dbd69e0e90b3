// Saving the register, with its history or alone.
import forget { History, ReferenceTaken, Register, Request, Saved }
import json
import ./helpers { reads_back, report }
import ./shop { Event, Report, empty_views, history_of, listed, sign_up }

fn register_of(requests: [(Str, Int)]) -> Register<Int> {
  Register { requests: requests.map(((reference, subject)) => Request { reference, subject }) }
}

test "the register is saved and restored with the history, in order" {
  var history = history_of([sign_up(7)])
  history.record_request("R2", 8)
  history.record_request("R1", 7)
  saved = history.to_saved()
  expect reads_back(saved)

  var again = History<Event, Report>.restore(empty_views(), saved)
  expect listed(again) == "R2 for 8 is done, R1 for 7 is open"
  expect again.record_request("R1", 8) fails ReferenceTaken { reference: "R1" }
}

test "any register reads back alone" (register: Register<Int>) { expect reads_back(register) }

test "a register is written as just its references and ids, and isn't read without them" {
  expect json.encode(register_of([("R1", 7)])) == `{"requests":[{"reference":"R1","subject":7}]}`
  expect json.try_decode<Register<Int>>(`{}`) is none
}

test "a saved history isn't read if it gives one reference to two subjects" {
  text = `{"entries":[],"snapshot_positions":[],"holds":{"on_subjects":[],"on_ranges":[]},`
    + `"register":{"requests":[{"reference":"R1","subject":7},{"reference":"R1","subject":8}]}}`
  expect json.try_decode<Saved<Event>>(text) is none

  repeated = json.decode<Saved<Event>>(text.replace("8", "7"))
  expect listed(History.restore(empty_views(), repeated)) == "R1 for 7 is done"
}

test "a register's requests go after those already there, and giving it again changes nothing" {
  var history = history_of([sign_up(7)])
  history.record_request("R3", 9)
  for _ in 0..2 {
    history.record_register(register_of([("R2", 8), ("R3", 9), ("R1", 7), ("R2", 8)]))
    expect listed(history) == "R3 for 9 is done, R2 for 8 is done, R1 for 7 is open"
  }
}

test "if any of a register's requests is refused, none is recorded, and the first is named" {
  var history = history_of([])
  history.record_request("R1", 7)
  expect history.record_register(register_of([("R2", 9), ("R1", 8)])) fails ReferenceTaken {
    reference: "R1",
  }

  expect history.record_register(register_of([
    ("R2", 9),
    ("R2", 6),
    ("R1", 8),
  ])) fails ReferenceTaken { reference: "R2" }
  expect history.to_register() == register_of([("R1", 7)])
}

test "a history that's given another's register settles as that one did" {
  var history = history_of([sign_up(7), :paid(7, 1200), sign_up(8)])
  history.take_snapshot()
  earlier = history.to_saved()
  history.record_request("R1", 7)
  settlement = history.settle()
  expect settlement.requests == [report("R1", [0, 1], :done)]

  var other = History<Event, Report>.restore(empty_views(), earlier)
  register = json.decode<Register<Int>>(json.encode(history.to_register()))
  other.record_register(register)
  expect listed(other) == "R1 for 7 is open"
  expect other.settle() == settlement and other.entries == history.entries

  other.record_register(register)
  expect other.to_saved() == history.to_saved()
}
