// A late event, about someone on the register, is erased as it's appended.

part of forget

// Pushes its stand-in or blank, unless it's held, the stand-in is bad or a total would differ.
fn History.push_late(edit self, take whole: Entry<Event>) {
  if @would_hold(whole) { return @push(whole) }
  replacement = whole.redacted(@register.subjects) else return @push(whole)

  // A view can't undo an event, so the whole one is tried on a copy.
  var with_whole = copy @views
  advance(edit with_whole, whole)
  advance(edit @views, replacement)
  check_totals<Event, State>(with_whole, @views, @entries.size + 1) catch _ {
    @views = with_whole
    @entries.push(whole)
    return
  }

  @entries.push(replacement)
}

// Whether a hold would cover this entry at the next position.
fn History.would_hold(self, entry: Entry<Event>) -> Bool {
  @holds.on_ranges.any(hold => hold.start <= @entries.size < hold.end)
    or entry.subjects()
      .any(subject => @holds.on_subjects.get(subject) is some(names) and names.size > 0)
}
