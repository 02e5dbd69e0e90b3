// Takes a history to and from plain data, which the program stores wherever it likes.

part of forget

// Views and snapshots aren't saved. They're replayed, so that an old copy of one can't bring back
// what was erased.
pub data Saved<Event: Erasable> {
  entries: List<Entry<Event>>,
  snapshot_positions: List<Size>,
  holds: Holds<Event.Subject>,
  // Earlier versions saved no register.
  register: Register<Event.Subject> = Register { requests: [] },
} where register.is_consistent(), "can't give one reference to two subjects"

// The requests in the order recorded. The list has no default, so that an unrelated object can't be
// read as an empty register.
pub data Register<Subject: Key + Owned + Copy> { requests: List<Request<Subject>> }

fn Register.is_consistent(self) -> Bool {
  subjects = Map.of(@requests, request => (request.reference, request.subject))
  @requests.all(request => subjects.get(request.reference) == request.subject)
}

pub Saved<Event: Json + Erasable of Json> is Json
pub Saved<Event: Bytes<For> + Erasable of Bytes<For>> is Bytes
pub Register<Subject: Json + Key + Owned + Copy> is Json
pub Register<Subject: Bytes<For> + Key + Owned + Copy> is Bytes
pub Receipt is Json, Bytes
pub HeldEvent is Json, Bytes
pub Settlement is Json, Bytes
pub Refusal is Json, Bytes
pub AlteredTotal is Json, Bytes

pub data SnapshotPastEnd { position: Size, log_size: Size }

SnapshotPastEnd is Shown {
  fn text(self) -> Text {
    "there's a snapshot at position {@position}, but the log ends at {@log_size}"
  }
}

pub fn History.to_saved(self) -> Saved<Event> {
  claim identical(result.entries, @entries) and identical(result.holds, @holds)
  claim every position: Size {
    result.snapshot_positions.has(position) == @has_snapshot(position)
  }

  snapshot_positions = @snapshots.map(snapshot => snapshot.position)
  Saved { entries: @entries, snapshot_positions, holds: @holds, register: @to_register() }
}

pub fn History.to_register(self) -> Register<Event.Subject> {
  Register { requests: @register.requests }
}

// Records a register's requests in order, after those already here. If any is refused, none is
// recorded.
pub fn History.record_register(edit self, register: Register<Event.Subject>) fails ReferenceTaken {
  var merged = copy @register
  for request in register.requests { merged.record(request) }
  @register = merged
}

// Replays a saved log into these views, which needn't be the ones that it had before.
pub fn History.restore(
  take empty_views: Map<Text, State>,
  take saved: Saved<Event>,
) -> History<Event, State> fails SnapshotPastEnd {
  spec given = old saved

  claim fails == any position in given.snapshot_positions { position > given.entries.size }
  claim if succeeds {
    identical(result.entries, given.entries)
      and identical(result.holds, given.holds)
      and identical(result.empty_views, old empty_views)
  }

  claim if succeeds {
    every position: Size {
      result.has_snapshot(position) == given.snapshot_positions.has(position)
    }
  }

  Saved { entries, snapshot_positions, holds, register } = take saved
  if snapshot_positions.max() is some(position) and position > entries.size {
    fail SnapshotPastEnd { position, log_size: entries.size }
  }

  wanted = Set.of(snapshot_positions)
  var history = History<Event, State>.new(empty_views)
  history.holds = holds
  history.record_register(register) catch _ { panic("a saved register is consistent") }
  for index, entry in take entries {
    invariant identical(history.entries, given.entries[..index])
    invariant every position: Size {
      history.has_snapshot(position) == (position < index and wanted.has(position))
    }

    if wanted.has(history.entries.size) { history.take_snapshot() }
    history.push(entry)
  }

  if wanted.has(history.entries.size) { history.take_snapshot() }
  history
}
