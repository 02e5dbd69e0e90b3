// Takes a history to and from plain data, which the program stores wherever it likes.

part of forget

// Views and snapshots aren't saved. They're replayed, so that an old copy of one can't bring back
// what was erased.
pub data Saved<Event: Erasable> {
  entries: List<Entry<Event>>,
  snapshot_positions: List<Size>,
  holds: Holds<Event.Subject>,
  // Earlier versions saved no register.
  register: Register<Event.Subject> = Register { requests: [] },
} where register.is_consistent(), "can't give one reference to two subjects"

// These hold the program's own types, whose versions are only written and read under `is_saved`.
pub Saved<Event: Json + Erasable of Json> is Json { is_saved = true }
pub Saved<Event: Bytes<For> + Erasable of Bytes<For>> is Bytes { is_saved = true }
pub Register<Subject: Json + Key + Owned + Copy> is Json { is_saved = true }
pub Register<Subject: Bytes<For> + Key + Owned + Copy> is Bytes { is_saved = true }
pub Entry<Event: Json + Erasable> is Json { is_saved = true }
pub Entry<Event: Bytes<For> + Erasable> is Bytes { is_saved = true }
pub Snapshot<State: Json> is Json { is_saved = true }
pub Snapshot<State: Bytes<For>> is Bytes { is_saved = true }
pub Holds<Subject: Json + Key> is Json { is_saved = true }
pub Holds<Subject: Bytes<For> + Key> is Bytes { is_saved = true }

pub Receipt is Json, Bytes
pub HeldEvent is Json, Bytes
pub Settlement is Json, Bytes
pub Refusal is Json, Bytes
pub AlteredTotal is Json, Bytes
pub Correction is Json, Bytes

pub data SnapshotPastEnd { position: Size, log_size: Size }

SnapshotPastEnd is Shown {
  fn text(self) -> Text {
    "there's a snapshot at position {@position}, but the log ends at {@log_size}"
  }
}

pub fn History.to_saved(self) -> Saved<Event> {
  claim identical(result.entries, @entries) and identical(result.holds, @holds)
  claim identical(result.register.requests, @register.requests)
  claim every position: Size {
    result.snapshot_positions.has(position) == @has_snapshot(position)
  }

  snapshot_positions = @snapshots.map(snapshot => snapshot.position)

  // allow(slow-guard): The test takes linear time, as copying the register does.
  Saved { entries: @entries, snapshot_positions, holds: @holds, register: @to_register() }
}

// Replays a saved log into these views, which needn't be the ones that it had before.
pub fn History.restore(
  take empty_views: Map<Text, State>,
  take saved: Saved<Event>,
) -> History<Event, State> fails SnapshotPastEnd {
  spec given = old saved

  claim fails == any position in given.snapshot_positions { position > given.entries.size }
  claim if succeeds {
    identical(result.entries, given.entries)
      and identical(result.holds, given.holds)
      and identical(result.empty_views, old empty_views)
  }

  claim if succeeds {
    every position: Size {
      result.has_snapshot(position) == given.snapshot_positions.has(position)
    }
  }

  claim if succeeds {
    identical(result.register.requests, with_recorded([], given.register.requests))
  }

  Saved { entries, snapshot_positions, holds, register } = take saved
  if snapshot_positions.max() is some(position) and position > entries.size {
    fail SnapshotPastEnd { position, log_size: entries.size }
  }

  wanted = Set.of(snapshot_positions)
  var history = History<Event, State>.new(empty_views)
  history.holds = holds
  history.record_register(register) catch _ { never }  // A saved register is consistent.
  for index, entry in take entries {
    invariant identical(history.entries, given.entries[..index])
    invariant every position: Size {
      history.has_snapshot(position) == (position < index and wanted.has(position))
    }

    if wanted.has(history.entries.size) { history.take_snapshot() }
    history.push(entry)
  }

  if wanted.has(history.entries.size) { history.take_snapshot() }
  history
}
