// A hold keeps events from being erased or corrected, as a lawsuit or an audit may require. It also
// covers events that are appended later. Several holds can share a name, and are then released
// together.

part of forget

// The holds on subjects are indexed, since one lawsuit may name thousands of them.
pub data Holds<Subject: Key> { on_subjects: Map<Subject, List<Text>>, on_ranges: List<RangeHold> }

// Holds the events from `start` up to `end`, which is left out.
pub data RangeHold { name: Text, start: Size, end: Size } where start < end

// Whether a hold with this name is on this subject.
pub spec fn Holds.covers_subject(self, name: Str, subject: Subject) -> Bool {
  @on_subjects.get(subject) is some(names) and names.has(name)
}

// Whether a hold with this name is on a range with this position, which may be past the log's end.
pub spec fn Holds.covers_position(self, name: Str, position: Int) -> Bool {
  any hold in @on_ranges { hold.name == name and hold.start <= position < hold.end }
}

// Holds every event that concerns this subject, even against the erasure of someone else in it.
pub fn History.hold_subject(edit self, name: Str, subject: Event.Subject) {
  claim @holds.on_subjects.get(subject) is some(names) and names.has(name)
  claim every position: Size {
    if (old self).is_held(position) { @is_held(position) }
  }

  // No other hold is placed or lost.
  claim identical(@holds.on_ranges, old @holds.on_ranges)
  claim every hold: Text, who: Event.Subject {
    @holds.covers_subject(hold, who)
      == ((old @holds).covers_subject(hold, who) or (hold == name and who == subject))
  }

  @holds.on_subjects.get_or_insert(subject, []).push_unique(name)
}

// Holds the events from `start` up to `end`, which is left out. An empty range places no hold.
pub fn History.hold_events(edit self, name: Str, start: Size, end: Size) {
  require start <= end
  claim every position: Size {
    @is_held(position) == ((old self).is_held(position) or start <= position < end)
  }

  // No other hold is placed or lost.
  claim identical(@holds.on_subjects, old @holds.on_subjects)
  claim every hold: Text, position: Size {
    @holds.covers_position(hold, position)
      == ((old @holds).covers_position(hold, position)
        or (hold == name and start <= position < end))
  }

  if start < end { @holds.on_ranges.push(RangeHold { name, start, end }) }
}

// Releases every hold with this name, and returns false if there was none. This erases nothing, so
// an erasure that was held up has to be asked for again.
pub fn History.release_hold(edit self, name: Str) -> Bool {
  spec before = old @holds

  claim result
    == ((any _, names in before.on_subjects { names.has(name) })
      or any hold in before.on_ranges { hold.name == name })

  // The holds with this name are gone, and all the others stay in force.
  claim every hold: Text, subject: Event.Subject {
    @holds.covers_subject(hold, subject) == (hold != name and before.covers_subject(hold, subject))
  }

  claim every hold: Text, position: Size {
    @holds.covers_position(hold, position)
      == (hold != name and before.covers_position(hold, position))
  }

  // A subject's id is kept only while there's a hold on them.
  claim every _, names in @holds.on_subjects { names.size > 0 }

  was_held = @holds.on_subjects.any((_, names) => names.has(name))
    or @holds.on_ranges.any(hold => hold.name == name)

  @holds.on_ranges.retain(hold => hold.name != name)
  for _, edit names in @holds.on_subjects { names.retain(other => other != name) }
  prove every subject: Event.Subject {
    @holds.on_subjects.has(subject) == before.on_subjects.has(subject)
      and if before.on_subjects.get(subject) is some(names) {
        @holds.on_subjects[subject] == names.filter(other => other != name)
      }
  }

  // A key that was left behind would outlive its subject's erasure.
  @holds.on_subjects.retain((_, names) => not names.is_empty())
  was_held
}

pub spec fn History.is_held(self, position: Int) -> Bool {
  (any hold in @holds.on_ranges { hold.start <= position < hold.end })
    or (@entries.get(position) is some(entry)
      and entry.event() is some(event)
      and any subject in event.subjects() {
        @holds.on_subjects.get(subject) is some(names) and names.size > 0
      })
}

// Whether a hold with this name is on the event at this position, or on one of its subjects.
pub spec fn History.is_held_by(self, name: Str, position: Int) -> Bool {
  @holds.covers_position(name, position)
    or (@entries.get(position) is some(entry)
      and any subject in entry.subjects() { @holds.covers_subject(name, subject) })
}

// Returns the names of the holds on an event, sorted and without repeats.
pub fn History.holds_on(self, position: Size) -> List<Text> {
  require position < @entries.size
  claim (result.size > 0) == @is_held(position)
  claim every name: Text { result.has(name) == @is_held_by(name, position) }

  ranges = @holds.on_ranges.filter(hold => hold.start <= position < hold.end)
  @with_subject_holds(position, ranges.map(hold => hold.name))
}

// Given the names of the range holds on an event, returns those of all its holds.
fn History.with_subject_holds(self, position: Size, take names: List<Text>) -> List<Text> {
  spec by_range = old names
  proved require position < @entries.size
  proved require every name: Text { names.has(name) == @holds.covers_position(name, position) }
  claim (result.size > 0) == @is_held(position)
  claim every name: Text { result.has(name) == @is_held_by(name, position) }

  subjects = @entries[position].subjects()
  for index, subject in subjects {
    invariant every name: Text {
      names.has(name)
        == (by_range.has(name)
          or any done in subjects[..index] { @holds.covers_subject(name, done) })
    }

    if @holds.on_subjects.get(subject) is some(found) { names.extend(found) }
  }

  // Each hold on the event has left its name in the list.
  prove every hold in @holds.on_ranges {
    if hold.start <= position < hold.end { names.has(hold.name) }
  }

  prove every subject in subjects {
    if @holds.on_subjects.get(subject) is some(found) and found.size > 0 { names.has(found[0]) }
  }

  names.sort()
  names.dedup()
  names
}
