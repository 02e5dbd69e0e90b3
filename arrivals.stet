// A late event, about someone on the register, is erased as it's appended.

part of forget

// Pushes its stand-in or blank, unless it's held, the stand-in is bad or a total would differ.
fn History.push_late(edit self, take whole: Entry<Event>) {
  if @would_hold(whole) { return @push(whole) }
  replacement = whole.redacted(@register.subjects) else return @push(whole)

  // A view can't undo an event, so the whole one is tried on a copy.
  var with_whole = copy @views
  advance(edit with_whole, whole)
  advance(edit @views, replacement)
  check_totals<Event, State>(with_whole, @views, @entries.size + 1) catch _ {
    @views = with_whole
    @entries.push(whole)
    return
  }

  @entries.push(replacement)
}

// Whether a hold would cover this entry at the next position.
fn History.would_hold(self, entry: Entry<Event>) -> Bool {
  claim result == @is_held_on_arrival(entry)

  // Each hold that's found has a name.
  prove every hold in @holds.on_ranges {
    if hold.start <= @entries.size < hold.end { @holds.covers_position(hold.name, @entries.size) }
  }

  prove every subject, names in @holds.on_subjects {
    if names.size > 0 { @holds.covers_subject(names[0], subject) }
  }

  @holds.on_ranges.any(hold => hold.start <= @entries.size < hold.end)
    or entry.subjects()
      .any(subject => @holds.on_subjects.get(subject) is some(names) and names.size > 0)
}

// Whether this entry is about someone on the register, and nothing stops its erasure if it's next.
pub spec fn History.erases_on_arrival(self, whole: Entry<Event>) -> Bool {
  whole.involves(@register.subjects)
    and not @is_held_on_arrival(whole)
    and whole.offered(@register.subjects) is some(offer)
    and offer.is_anonymous(whole, @register.subjects)
    and every _, view in @views {
      advanced(view, whole) is some(full)
        and advanced(view, offer) is some(erased)
        and are_same_totals(full.protected_totals(), erased.protected_totals())
    }
}

pub spec fn History.is_held_on_arrival(self, entry: Entry<Event>) -> Bool {
  any name: Text {
    @holds.covers_position(name, @entries.size)
      or any subject in entry.subjects() { @holds.covers_subject(name, subject) }
  }
}
