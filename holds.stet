// A hold keeps events from being erased, as a lawsuit or an audit may require.

part of forget

// Several holds can share a name, and are then released together.
pub data Hold<Subject> { name: Text, scope: Scope<Subject> }

// Both kinds also cover events that are appended later.
pub type Scope<Subject> = subject(Subject) | events(Span)

// The positions from `start` up to `end`, which is left out.
pub data Span { start: Size, end: Size } where start < end

// Holds every event that concerns this subject, even against the erasure of someone else in it.
pub fn History.hold_subject(edit self, name: Str, take subject: Event.Subject) {
  @holds.push(Hold { name, scope: :subject(subject) })
}

// Holds the events from `start` up to `end`, which is left out.
pub fn History.hold_events(edit self, name: Str, start: Size, end: Size) {
  require start < end

  @holds.push(Hold { name, scope: :events(Span { start, end }) })
}

// Releases every hold with this name, and returns false if there was none. This erases nothing, so
// an erasure that was held up has to be asked for again.
pub fn History.release_hold(edit self, name: Str) -> Bool {
  was_held = @holds.any(hold => hold.name == name)
  @holds.retain(hold => hold.name != name)
  was_held
}

// Returns the names of the holds on an event, each once, in the order they were placed.
pub fn History.holds_on(self, position: Size) -> List<Text> {
  require position < @entries.size

  subjects = @entries[position].subjects()
  var names = Set<Text>()
  for hold in @holds {
    is_covered = match hold.scope {
      :subject(subject) => subjects.has(subject)
      :events(span) => span.start <= position < span.end
    }

    if is_covered { names.add(hold.name) }
  }

  names.keys()
}
