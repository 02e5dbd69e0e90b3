// An event log that can forget people. Erasing a subject blanks or replaces the events that concern
// them, and leaves every event at its position.

pub module

part events, erasure, receipts

// A log of events. Positions count from 0, and an event keeps its position for good.
pub type History<Event: Erasable> { pub readonly entries: List<Entry<Event>> }

pub fn History.new() -> History<Event> { History { entries: [] } }

// Adds an event to the end of the log, and returns its position.
pub fn History.append(edit self, take event: Event) -> ignorable Size {
  position = @entries.size
  @entries.push(:original(event))
  position
}

// Returns the positions of the events that concern any of these subjects, in order.
pub fn History.events_about(self, subjects: [Event.Subject]) -> List<Size> {
  chosen = Set.of(subjects)
  var positions = List<Size>()
  for position, entry in @entries {
    if entry.concerns_any(chosen) { positions.push(position) }
  }

  positions
}
