// Checks that the number of holds doesn't slow erasing or settling. Prints how long each one took.
import forget { Erasable, History, Redaction }
import ./measuring { confirm, timed }
import /tests/unused { Unused }

const event_count = 200_000
const hold_count = 50_000

data Visit { customer: Int }

Visit is Erasable {
  Subject = Int

  fn subjects(self) -> List<Int> { [@customer] }
  fn without(self, _customer: Int) -> Redaction<Visit> { :blank }
}

// Every event is about customer 0.
fn full_history() -> History<Visit, Unused<Visit>> {
  var history = History<Visit, Unused<Visit>>.new(Map())
  for _ in 0..event_count { history.append(Visit { customer: 0 }) }
  history
}

fn time_erasure(
  label: Str,
  take history: History<Visit, Unused<Visit>>,
  held_count: Int,
) -> Duration {
  (receipt, took) = timed(label, () => history.erase([0]))
  confirm(receipt.held_events.size == held_count, "{held_count} events were held")
  took
}

fn time_settling(take history: History<Visit, Unused<Visit>>, held_count: Int) -> Duration {
  history.record_request("R1", 0)
  (settlement, took) = timed("  by settling", () => history.settle())
  listed = if settlement.requests[0].outcome is :held(events) { events.size } else { 0 }
  confirm(listed == held_count, "{held_count} events were held")
  took
}

// The ways to have many holds, and a receipt that's no longer than the log.
type Layout =
  | scattered
  | backward
  | renewed
  | repeated
  | crowded_then_scattered
  | still_to_come
  | on_other_subjects

// Returns the number of events that are then held.
fn place_holds(edit history: History<Visit, Unused<Visit>>, layout: Layout) -> Int {
  gap = event_count / hold_count
  for index in 0..hold_count {
    name = "case {index}"
    at = index * gap
    match layout {
      :scattered => history.hold_events(name, at, at + 1)
      :backward => history.hold_events(name, event_count - at - 1, event_count - at)
      :renewed => history.hold_events("audit", 0, at + gap)
      :repeated => history.hold_events("audit", 0, event_count)
      :crowded_then_scattered => {
        history.hold_events(name, 0, 1)
        history.hold_events(name, at, at + 1)
      }
      :still_to_come => history.hold_events(name, event_count, Size.largest())
      :on_other_subjects => history.hold_subject(name, index + 1)
    }
  }

  match layout {
    :scattered | :backward | :crowded_then_scattered => hold_count
    :renewed | :repeated => event_count
    :still_to_come | :on_other_subjects => 0
  }
}

fn main() -> u8 {
  // This leaves room for a busy machine. Reading every hold for each event takes far longer.
  limit = time_erasure("no holds", full_history(), held_count: 0) * 20 + 1s

  var status: u8 = 0
  for layout in Layout.all {
    var history = full_history()
    held_count = place_holds(edit history, layout)
    erasing = time_erasure(layout.name, history, held_count)
    if max(erasing, time_settling(history, held_count)) > limit {
      Console.print("  that's over the limit of {limit.ms()} ms")
      status = 1
    }
  }

  status
}
