// A hold keeps events from being erased, as a lawsuit or an audit may require. It also covers
// events that are appended later. Several holds can share a name, and are then released together.

part of forget

// The holds on subjects are indexed, since one lawsuit may name thousands of them.
pub data Holds<Subject: Key> { on_subjects: Map<Subject, List<Text>>, on_ranges: List<RangeHold> }

// Holds the events from `start` up to `end`, which is left out.
pub data RangeHold { name: Text, start: Size, end: Size } where start < end

// Holds every event that concerns this subject, even against the erasure of someone else in it.
pub fn History.hold_subject(edit self, name: Str, subject: Event.Subject) {
  claim @holds.on_subjects.get(subject) is some(names) and names.has(name)
  claim every position: Size {
    if (old self).is_held(position) { @is_held(position) }
  }

  @holds.on_subjects.get_or_insert(subject, []).push_unique(name)
}

// Holds the events from `start` up to `end`, which is left out.
pub fn History.hold_events(edit self, name: Str, start: Size, end: Size) {
  require start < end
  claim every position: Size {
    @is_held(position) == ((old self).is_held(position) or start <= position < end)
  }

  @holds.on_ranges.push(RangeHold { name, start, end })
}

// Releases every hold with this name, and returns false if there was none. This erases nothing, so
// an erasure that was held up has to be asked for again.
pub fn History.release_hold(edit self, name: Str) -> Bool {
  was_held = @holds.on_subjects.any((_, names) => names.has(name))
    or @holds.on_ranges.any(hold => hold.name == name)

  @holds.on_ranges.retain(hold => hold.name != name)
  for _, edit names in @holds.on_subjects { names.retain(other => other != name) }

  // A key that was left behind would outlive its subject's erasure.
  @holds.on_subjects.retain((_, names) => not names.is_empty())
  was_held
}

pub spec fn History.is_held(self, position: Int) -> Bool {
  (any hold in @holds.on_ranges { hold.start <= position < hold.end })
    or (@entries.get(position) is some(entry)
      and entry.event() is some(event)
      and any subject in event.subjects() {
        @holds.on_subjects.get(subject) is some(names) and names.size > 0
      })
}

// Returns the names of the holds on an event, sorted and without repeats.
pub fn History.holds_on(self, position: Size) -> List<Text> {
  require position < @entries.size
  claim (result.size > 0) == @is_held(position)

  var names = List<Text>()
  for subject in @entries[position].subjects() {
    if @holds.on_subjects.get(subject) is some(found) { names.extend(found) }
  }

  for hold in @holds.on_ranges {
    if hold.start <= position < hold.end { names.push(hold.name) }
  }

  names.sort()
  names.dedup()
  names
}
