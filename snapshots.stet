// Snapshots keep the views as they were at a position, so that a replay can start there.

part of forget

// The views after the first `position` events.
pub data Snapshot<State> { position: Size, views: Map<Text, State> }

pub spec fn History.has_snapshot(self, position: Int) -> Bool {
  any snapshot in @snapshots { snapshot.position == position }
}

// Takes a snapshot at the end of the log, unless there already is one, and returns its position.
pub fn History.take_snapshot(edit self) -> ignorable Size {
  claim result == @entries.size
  claim every at: Size {
    @has_snapshot(at) == (at == result or (old self).has_snapshot(at))
  }

  position = @entries.size
  if @snapshots.last()?.position != position {
    @snapshots.push(Snapshot { position, views: @views })
  }

  position
}

// Returns false if there's no snapshot at this position.
pub fn History.drop_snapshot(edit self, position: Int) -> ignorable Bool {
  claim result == (old self).has_snapshot(position)
  claim every at: Size {
    @has_snapshot(at) == (at != position and (old self).has_snapshot(at))
  }

  index = @snapshots.find_where(snapshot => snapshot.position == position) else return false
  _ = @snapshots.remove(index)
  true
}

// Returns the positions of the snapshots that are marked as involving any of these subjects, which
// are those taken after an event about one.
pub fn History.snapshots_about(self, subjects: [Event.Subject]) -> List<Size> {
  claim is_increasing(result)
  claim every position: Size {
    result.has(position) == any snapshot in @snapshots {
      snapshot.position == position
        and any index in 0..position { @entries[index].involves(Set.of(subjects)) }
    }
  }

  first = @events_about(subjects).first() else return []
  @snapshots_after(first)
}

fn History.snapshots_after(self, event_position: Size) -> List<Size> {
  claim is_increasing(result)
  claim every end: Size {
    result.has(end) == (@has_snapshot(end) and end > event_position)
  }

  @snapshots.map(snapshot => snapshot.position).filter(position => position > event_position)
}

// Returns the views after the first `position` events, by replaying from the nearest snapshot.
pub fn History.views_at(self, position: Size) -> Map<Text, State> {
  require position <= @entries.size
  claim is_replay(result, @empty_views, @entries[..position])

  var start = Snapshot { position: 0, views: @empty_views }
  if @snapshots.last_where(snapshot => snapshot.position <= position) is some(nearest) {
    start = nearest
  }

  unchanged = Map<Size, Entry<Event>>()
  @replay(edit start, position, unchanged)
  start.views
}

// Replays the log from a snapshot up to `end`, as if the replacements had been made in it.
fn History.replay(
  self,
  edit snapshot: Snapshot<State>,
  end: Size,
  replacements: Map<Size, Entry<Event>>,
) {
  spec log = with_replacements(@entries, replacements)
  proved require snapshot.position <= end <= @entries.size
  proved require is_replay(snapshot.views, @empty_views, log[..snapshot.position])
  claim snapshot.position == end and is_replay(snapshot.views, @empty_views, log[..end])

  for position in snapshot.position..end {
    invariant is_replay(snapshot.views, @empty_views, log[..position])

    advance(edit snapshot.views, replacements.get(position) else @entries[position])
  }

  snapshot.position = end
}
