// Finds the holds on events in the log's order, so that an erasure or a settling needn't read all
// the range holds for each event.

part of forget

type HoldSweep<Subject: Key> {
  holds: read Holds<Subject>,
  // A sweep can't go back before this position.
  reached: Size,
  // The range holds that haven't been reached, with the one that starts first at the end.
  ahead: List<RangeHold>,
  // The names that are in force, each with the furthest end of its range holds so far.
  ends: Map<Text, Size>,
}
  claim every later in 0..@ahead.size {
    every earlier in 0..later { @ahead[earlier].start >= @ahead[later].start }
  }
  claim is_sweep_of(@holds, @reached, @ahead, @ends)

fn HoldSweep.new(holds: Holds<Subject>) -> HoldSweep<Subject> {
  claim identical(result.holds, holds) and result.reached == 0

  ahead = holds.on_ranges.sorted_by(hold => -hold.start)
  HoldSweep { holds, reached: 0, ahead, ends: Map() }
}

// Moves on to the event at this position, and returns the names of the holds on it.
fn HoldSweep.names_on(edit self, position: Size, subjects: [Subject]) -> List<Text> {
  proved require @reached <= position
  claim identical(@holds, old @holds) and @reached == position
  claim (result.size > 0) == @holds.holds_event(position, subjects)
  claim every name: Text {
    result.has(name) == @holds.covers_event(name, position, subjects)
  }

  while @ahead.last() is some(hold) and hold.start <= position {
    invariant is_sweep_of(@holds, position, @ahead, @ends)

    edit end = @ends.get_or_insert(hold.name, hold.end)
    end = max(end, hold.end)
    _ = @ahead.pop()
  }

  @ends.retain((_, end) => end > position)
  @reached = position
  @holds.with_subject_holds(@ends.keys(), subjects)
}

// Whether `ahead` and `ends` give just the range holds on each position from `reached` on.
spec fn is_sweep_of<Subject: Key>(
  holds: Holds<Subject>,
  reached: Int,
  ahead: [RangeHold],
  ends: Map<Text, Size>,
) -> Bool {
  every name: Text, position: Size {
    if position >= reached {
      holds.covers_position(name, position)
        == ((ends.get(name) is some(end) and position < end)
          or any hold in ahead { hold.name == name and hold.start <= position < hold.end })
    }
  }
}
