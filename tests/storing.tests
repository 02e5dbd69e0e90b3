// Writing an entry, a snapshot or the holds by itself.
import bytes { Bytes }
import json { Json }
import ./customers { history_of }

fn reads_back<T: Json + Bytes<bytes.Anywhere> + Equal + Owned>(value: T) -> Bool {
  json.try_decode<T>(json.encode(value)) == value
    and bytes.try_decode<T>(bytes.encode(value)) == value
}

test "entries, a snapshot and the holds are each written alone, without whoever was erased" {
  var history = history_of([:signed_up(7), :paid(7, 1200), :paid(8, 300)])
  history.take_snapshot()
  _ = history.erase([7])
  history.hold_subject("suit", 8)
  history.hold_events("audit", 0, 2)

  expect history.entries.all(entry => reads_back(entry))
  expect reads_back(history.snapshots[0]) and reads_back(history.holds)
  expect history.entries.map(entry => json.encode(entry))
    == [`"blank"`, `{"stand_in":{"paid":[null,1200]}}`, `{"original":{"paid":[8,300]}}`]
  expect json.encode(history.snapshots[0])
    == `{"position":3,"views":{"shop":{"members":[],"revenue":1500}}}`
  expect json.encode(history.holds)
    == `{"on_subjects":[[8,["suit"]]],"on_ranges":[{"name":"audit","start":0,"end":2}]}`
}
