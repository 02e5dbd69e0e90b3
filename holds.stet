// A hold keeps events from being erased or corrected, as a lawsuit or an audit may require. It also
// covers events that are appended later. Several holds can share a name, and are then released
// together.

part of forget

// The holds on subjects are indexed, since one lawsuit may name thousands of them.
pub data Holds<Subject: Key> { on_subjects: Map<Subject, List<Text>>, on_ranges: List<RangeHold> }

// Holds the events from `start` up to `end`, which is left out.
pub data RangeHold { name: Text, start: Size, end: Size } where start < end

// Whether a hold with this name is on this subject.
pub spec fn Holds.covers_subject(self, name: Str, subject: Subject) -> Bool {
  @on_subjects.get(subject) is some(names) and names.has(name)
}

// Whether a hold with this name is on a range with this position, which may be past the log's end.
pub spec fn Holds.covers_position(self, name: Str, position: Int) -> Bool {
  any hold in @on_ranges { hold.name == name and hold.start <= position < hold.end }
}

// Whether a hold with this name is on an event that has this position and these subjects.
spec fn Holds.covers_event(self, name: Str, position: Int, subjects: [Subject]) -> Bool {
  @covers_position(name, position) or any subject in subjects { @covers_subject(name, subject) }
}

spec fn Holds.holds_event(self, position: Int, subjects: [Subject]) -> Bool {
  any name: Text { @covers_event(name, position, subjects) }
}

// Whether a hold with this name is on the event at this position, or on one of its subjects.
pub spec fn History.is_held_by(self, name: Str, position: Int) -> Bool {
  entry = @entries.get(position) else return @holds.covers_position(name, position)
  @holds.covers_event(name, position, entry.subjects())
}

pub spec fn History.is_held(self, position: Int) -> Bool {
  any name: Text { @is_held_by(name, position) }
}

// Whether this entry would be held if it were next in the log.
pub spec fn History.is_held_on_arrival(self, entry: Entry<Event>) -> Bool {
  @holds.holds_event(@entries.size, entry.subjects())
}

// Holds every event that concerns this subject, even against the erasure of someone else in it.
pub fn History.hold_subject(edit self, name: Str, subject: Event.Subject) {
  claim @holds.on_subjects.get(subject) is some(names) and names.has(name)
  claim every position: Size {
    if (old self).is_held(position) { @is_held(position) }
  }

  // No other hold is placed or lost.
  claim identical(@holds.on_ranges, old @holds.on_ranges)
  claim every hold: Text, who: Event.Subject {
    @holds.covers_subject(hold, who)
      == ((old @holds).covers_subject(hold, who) or (hold == name and who == subject))
  }

  @holds.on_subjects.get_or_insert(subject, []).push_unique(name)
}

// Holds the events from `start` up to `end`, which is left out. An empty range places no hold.
pub fn History.hold_events(edit self, name: Str, start: Size, end: Size) {
  require start <= end
  claim every position: Size {
    @is_held(position) == ((old self).is_held(position) or start <= position < end)
  }

  // No other hold is placed or lost.
  claim identical(@holds.on_subjects, old @holds.on_subjects)
  claim every hold: Text, position: Size {
    @holds.covers_position(hold, position)
      == ((old @holds).covers_position(hold, position)
        or (hold == name and start <= position < end))
  }

  if start < end { @holds.on_ranges.push(RangeHold { name, start, end }) }
  prove every position in start..end { @is_held_by(name, position) }
}

// Releases every hold with this name, and returns false if there was none. This erases nothing, so
// an erasure that was held up has to be asked for again.
pub fn History.release_hold(edit self, name: Str) -> Bool {
  spec before = old @holds

  claim result
    == ((any _, names in before.on_subjects { names.has(name) })
      or any hold in before.on_ranges { hold.name == name })

  // The holds with this name are gone, and all the others stay in force.
  claim every hold: Text, subject: Event.Subject {
    @holds.covers_subject(hold, subject) == (hold != name and before.covers_subject(hold, subject))
  }

  claim every hold: Text, position: Size {
    @holds.covers_position(hold, position)
      == (hold != name and before.covers_position(hold, position))
  }

  // A subject's id is kept only while there's a hold on them.
  claim every _, names in @holds.on_subjects { names.size > 0 }

  was_held = @holds.on_subjects.any((_, names) => names.has(name))
    or @holds.on_ranges.any(hold => hold.name == name)

  @holds.on_ranges.retain(hold => hold.name != name)
  for _, edit names in @holds.on_subjects { names.retain(other => other != name) }
  prove every subject: Event.Subject {
    @holds.on_subjects.has(subject) == before.on_subjects.has(subject)
      and if before.on_subjects.get(subject) is some(names) {
        @holds.on_subjects[subject] == names.filter(other => other != name)
      }
  }

  // A key that was left behind would outlive its subject's erasure.
  @holds.on_subjects.retain((_, names) => not names.is_empty())
  was_held
}

// Returns the names of the holds on an event, sorted and without repeats.
pub fn History.holds_on(self, position: Size) -> List<Text> {
  require position < @entries.size
  claim (result.size > 0) == @is_held(position)
  claim every name: Text { result.has(name) == @is_held_by(name, position) }

  ranges = @holds.on_ranges.filter(hold => hold.covers(position))
  @holds.with_subject_holds(ranges.map(hold => hold.name), @entries[position].subjects())
}

// Given the names of the range holds on an event, returns those of all its holds, sorted and
// without repeats.
fn Holds.with_subject_holds(self, take names: List<Text>, subjects: [Subject]) -> List<Text> {
  spec by_range = old names
  claim every name: Text {
    result.has(name)
      == (by_range.has(name) or any subject in subjects { @covers_subject(name, subject) })
  }

  for index, subject in subjects {
    invariant every name: Text {
      names.has(name)
        == (by_range.has(name) or any done in subjects[..index] { @covers_subject(name, done) })
    }

    names.extend(@names_on_subject(subject))
  }

  names.sort()
  names.dedup()
  names
}

// A late event may come under thousands of holds, so this stops at the first and lists none.
fn History.is_next_held(self, entry: Entry<Event>) -> Bool {
  claim result == @is_held_on_arrival(entry)

  prove every hold in @holds.on_ranges {
    if hold.covers(@entries.size) { @holds.covers_position(hold.name, @entries.size) }
  }

  @holds.on_ranges.any(hold => hold.covers(@entries.size))
    or entry.subjects().any(subject => not @holds.names_on_subject(subject).is_empty())
}

fn Holds.names_on_subject(self, subject: Subject) -> [Text] {
  claim every name: Text { result.has(name) == @covers_subject(name, subject) }

  if @on_subjects.get(subject) is some(names) { names } else { [] }
}

fn RangeHold.covers(self, position: Size) -> Bool { @start <= position < @end }

fn Holds.is_empty(self) -> Bool { @on_subjects.is_empty() and @on_ranges.is_empty() }
