// The calls that README.md says can stop a program, on each side of their limits.
import sim
import tasks
import ./shop { history_of }

fn panics(call: concurrent fn()) -> Bool {
  sim.allow_panics(1)
  tasks.isolated(call) catch _ { return true }
  false
}

test "a hold on a backward range panics" {
  end = each(0..=2)
  expect (end < 1) == panics(() => {
    var history = history_of([])
    history.hold_events("audit", 1, end)
  })
}

test "asking for the holds on an event that isn't there panics" {
  position = each(0..=2)
  expect (position >= 1) == panics(() => { _ = history_of([:opened]).holds_on(position) })
}

test "asking for the views past the end of the log panics" {
  position = each(0..=2)
  expect (position > 1) == panics(() => { _ = history_of([:opened]).views_at(position) })
}
