// Takes a history to and from plain data, which the program stores wherever it likes.

part of forget

// Views and snapshots aren't saved. They're replayed, so that an old copy of one can't bring back
// what was erased.
pub data Saved<Event: Erasable> {
  entries: List<Entry<Event>>,
  snapshot_positions: List<Size>,
  holds: Holds<Event.Subject>,
  // Earlier versions saved no register.
  register: Register<Event.Subject> = Register { requests: [] },
} where register.is_consistent(), "can't give one reference to two subjects"

// The requests in the order recorded. The list has no default, so that an unrelated object can't be
// read as an empty register.
pub data Register<Subject: Key + Owned + Copy> { requests: List<Request<Subject>> }

fn Register.is_consistent(self) -> Bool {
  claim result == every request in @requests { not is_taken(request, @requests) }

  subjects = Map.of(@requests, request => (request.reference, request.subject))
  @requests.all(request => subjects.get(request.reference) == request.subject)
}

// These hold the program's own types, whose versions are only written and read under `is_saved`.
pub Saved<Event: Json + Erasable of Json> is Json { is_saved = true }
pub Saved<Event: Bytes<For> + Erasable of Bytes<For>> is Bytes { is_saved = true }
pub Register<Subject: Json + Key + Owned + Copy> is Json { is_saved = true }
pub Register<Subject: Bytes<For> + Key + Owned + Copy> is Bytes { is_saved = true }
pub Entry<Event: Json + Erasable> is Json { is_saved = true }
pub Entry<Event: Bytes<For> + Erasable> is Bytes { is_saved = true }
pub Snapshot<State: Json> is Json { is_saved = true }
pub Snapshot<State: Bytes<For>> is Bytes { is_saved = true }
pub Holds<Subject: Json + Key> is Json { is_saved = true }
pub Holds<Subject: Bytes<For> + Key> is Bytes { is_saved = true }

pub Receipt is Json, Bytes
pub HeldEvent is Json, Bytes
pub Settlement is Json, Bytes
pub Refusal is Json, Bytes
pub AlteredTotal is Json, Bytes
pub Correction is Json, Bytes

pub data SnapshotPastEnd { position: Size, log_size: Size }

SnapshotPastEnd is Shown {
  fn text(self) -> Text {
    "there's a snapshot at position {@position}, but the log ends at {@log_size}"
  }
}

pub fn History.to_saved(self) -> Saved<Event> {
  claim identical(result.entries, @entries) and identical(result.holds, @holds)
  claim identical(result.register.requests, @register.requests)
  claim every position: Size {
    result.snapshot_positions.has(position) == @has_snapshot(position)
  }

  snapshot_positions = @snapshots.map(snapshot => snapshot.position)

  // allow(slow-guard): The test takes linear time, as copying the register does.
  Saved { entries: @entries, snapshot_positions, holds: @holds, register: @to_register() }
}

pub fn History.to_register(self) -> Register<Event.Subject> {
  claim identical(result.requests, @register.requests)

  Register { requests: @register.requests }
}

// Records a register's requests in order, after those already here. If any is refused, none is
// recorded.
pub fn History.record_register(edit self, register: Register<Event.Subject>) fails ReferenceTaken {
  spec before = old @register.requests
  spec given = register.requests

  claim identical(@register.requests, if fails { before } else { with_recorded(before, given) })

  // It's refused just when one of its requests would be, and names the first of those.
  claim fails == any index in 0..given.size { is_taken_at(index, before, given) }
  claim if fails taken {
    any index, request in given {
      taken.reference == request.reference
        and is_taken_at(index, before, given)
        and every earlier in 0..index { not is_taken_at(earlier, before, given) }
    }
  }

  var merged = copy @register
  for index, request in register.requests {
    invariant identical(merged.requests, with_recorded(before, given[..index]))
    invariant every earlier in 0..index { not is_taken_at(earlier, before, given) }

    merged.record(request)
  }

  @register = merged
}

// Whether a given request's reference is taken, by one of these or by one that was given earlier.
pub spec fn is_taken_at<Subject: Key>(
  index: Int,
  requests: [Request<Subject>],
  given: [Request<Subject>],
) -> Bool {
  given.get(index) is some(request)
    and (is_taken(request, requests) or is_taken(request, given[..index]))
}

// These requests, and then each of the given ones that's new.
pub spec fn with_recorded<Subject: Key>(
  requests: [Request<Subject>],
  given: [Request<Subject>],
) -> [Request<Subject>] {
  claim requests.is_prefix_of(result)
  claim every request: Request<Subject> {
    result.has(request) == (requests.has(request) or given.has(request))
  }

  claim if requests.is_empty() and has_distinct_references(given) { identical(result, given) }

  last = given.last() else return requests
  earlier = with_recorded(requests, given[..given.size - 1])
  if earlier.has(last) { earlier } else { earlier + [last] }
}

// Replays a saved log into these views, which needn't be the ones that it had before.
pub fn History.restore(
  take empty_views: Map<Text, State>,
  take saved: Saved<Event>,
) -> History<Event, State> fails SnapshotPastEnd {
  spec given = old saved

  claim fails == any position in given.snapshot_positions { position > given.entries.size }
  claim if succeeds {
    identical(result.entries, given.entries)
      and identical(result.holds, given.holds)
      and identical(result.empty_views, old empty_views)
  }

  claim if succeeds {
    every position: Size {
      result.has_snapshot(position) == given.snapshot_positions.has(position)
    }
  }

  claim if succeeds {
    identical(result.register.requests, with_recorded([], given.register.requests))
  }

  Saved { entries, snapshot_positions, holds, register } = take saved
  if snapshot_positions.max() is some(position) and position > entries.size {
    fail SnapshotPastEnd { position, log_size: entries.size }
  }

  wanted = Set.of(snapshot_positions)
  var history = History<Event, State>.new(empty_views)
  history.holds = holds
  history.record_register(register) catch _ { never }  // A saved register is consistent.
  for index, entry in take entries {
    invariant identical(history.entries, given.entries[..index])
    invariant every position: Size {
      history.has_snapshot(position) == (position < index and wanted.has(position))
    }

    if wanted.has(history.entries.size) { history.take_snapshot() }
    history.push(entry)
  }

  if wanted.has(history.entries.size) { history.take_snapshot() }
  history
}
