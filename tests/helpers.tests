// What the tests share, whichever events they use.
import bytes { Bytes }
import forget { RequestOutcome, RequestReport, Settlement }
import json { Json }

// A subject that isn't a number.
pub type Person = ann | bob | cat

// Whether a value is the same after it's written and read, both as JSON and as bytes.
pub fn reads_back<T: Json + Bytes<bytes.Anywhere> + Equal + Owned>(value: T) -> Bool {
  json.try_decode<T>(json.encode(value)) == value
    and bytes.try_decode<T>(bytes.encode(value)) == value
}

pub fn report(reference: Str, erased: [Size], outcome: RequestOutcome) -> RequestReport {
  RequestReport { reference, erased, outcome }
}

// What the next settling has to report, if nothing changes.
pub fn repeated(settlement: Settlement) -> Settlement {
  open = settlement.requests.filter(given => given.outcome is not :done)
  requests = open.map(given => report(given.reference, [], given.outcome))
  Settlement { requests, rebuilt_snapshots: [] }
}
