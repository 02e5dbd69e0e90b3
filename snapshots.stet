// Snapshots keep the views as they were at a position, so that a replay can start there.

part of forget

// The views after the first `position` events.
pub data Snapshot<State> { position: Size, views: Map<Text, State> }

// Takes a snapshot at the end of the log, unless there already is one, and returns its position.
pub fn History.take_snapshot(edit self) -> ignorable Size {
  position = @entries.size
  if @snapshots.last()?.position != position {
    @snapshots.push(Snapshot { position, views: @views })
  }

  position
}

// Returns false if there's no snapshot at this position.
pub fn History.drop_snapshot(edit self, position: Int) -> ignorable Bool {
  index = @snapshots.find_where(snapshot => snapshot.position == position) else return false
  _ = @snapshots.remove(index)
  true
}

// Returns the positions of the snapshots that are marked as involving any of these subjects, which
// are those taken after an event about one.
pub fn History.snapshots_about(self, subjects: [Event.Subject]) -> List<Size> {
  first = @events_about(subjects).first() else return []
  @snapshots_after(first)
}

fn History.snapshots_after(self, event_position: Size) -> List<Size> {
  @snapshots.map(snapshot => snapshot.position).filter(position => position > event_position)
}

// Returns the views after the first `position` events, by replaying from the nearest snapshot.
pub fn History.views_at(self, position: Size) -> Map<Text, State> {
  require position <= @entries.size

  var start = Snapshot { position: 0, views: @empty_views }
  if @snapshots.last_where(snapshot => snapshot.position <= position) is some(nearest) {
    start = nearest
  }

  start.advance_to(position, @entries, Map())
  start.views
}

// Replays the log from this snapshot up to `end`, as if the replacements had been made in it.
fn Snapshot.advance_to<State: View<Event>, Event: Erasable>(
  edit self,
  end: Size,
  entries: [Entry<Event>],
  replacements: Map<Size, Entry<Event>>,
) {
  for position in @position..end {
    advance(edit @views, replacements.get(position) else entries[position])
  }

  @position = end
}
