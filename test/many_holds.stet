// Checks that an erasure isn't slowed by the number of holds. Prints how long each one took.
import forget { Erasable, History, Redaction, View }

const event_count = 200_000
const hold_count = 50_000

data Visit { customer: Int }

Visit is Erasable {
  Subject = Int

  fn subjects(self) -> List<Int> { [@customer] }
  fn without(self, _customer: Int) -> Redaction<Visit> { :blank }
}

data Unused {}

Unused is View<Visit> {
  fn apply(edit self, _event: Visit) {}
  fn protected_totals(self) -> Map<Text, Int> { Map() }
}

// Every event is about customer 0.
fn full_history() -> History<Visit, Unused> {
  var history = History<Visit, Unused>.new(Map())
  for _ in 0..event_count { history.append(Visit { customer: 0 }) }
  history
}

fn time_erasure(label: Str, take history: History<Visit, Unused>, held_count: Int) -> Duration {
  start = Clock.monotonic()
  receipt = history.erase([0])
  took = Clock.monotonic() - start
  Console.print("{label}: {took.ms()} ms")
  if receipt.held_events.size != held_count { panic("the wrong number of events was held") }
  took
}

fn main() {
  // This leaves room for a busy machine. Reading every hold for each event takes far longer.
  limit = time_erasure("no holds", full_history(), held_count: 0) * 20 + 1s

  var history = full_history()
  for index in 0..hold_count {
    history.hold_events("case {index}", index * 4, index * 4 + 1)
  }

  if time_erasure("scattered", history, hold_count) > limit {
    panic("the holds slowed the erasure")
  }
}
