// A late event, about someone on the register, is erased as it's appended.

part of forget

// Pushes its stand-in or blank, unless it's held, the stand-in is bad or a total would differ.
fn History.push_late(edit self, take whole: Entry<Event>) {
  if @is_next_held(whole) { return @push(whole) }
  replacement = whole.redacted(@register.subjects) else return @push(whole)

  // A view can't undo an event, so the whole one is tried on a copy.
  var with_whole = copy @views
  advance(edit with_whole, whole)
  advance(edit @views, replacement)
  check_totals<Event, State>(with_whole, @views, @entries.size + 1) catch _ {
    @views = with_whole
    @entries.push(whole)
    return
  }

  @entries.push(replacement)
}

// Whether this entry is about someone on the register, and nothing stops its erasure if it's next.
pub spec fn History.erases_on_arrival(self, whole: Entry<Event>) -> Bool {
  whole.involves(@register.subjects)
    and not @is_held_on_arrival(whole)
    and whole.offered(@register.subjects) is some(offer)
    and offer.is_anonymous(whole, @register.subjects)
    and every _, view in @views {
      advanced(view, whole) is some(full)
        and advanced(view, offer) is some(erased)
        and are_same_totals(full.protected_totals(), erased.protected_totals())
    }
}
