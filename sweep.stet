// Follows the range holds along the log, so that an erasure needn't read them all for each event.

part of forget

type RangeSweep {
  // The holds that haven't been reached, with the one that starts first at the end.
  waiting: List<RangeHold>,
  // The names that are in force, each with the furthest end of its holds so far.
  ends: Map<Text, Size>,
}
  claim every later in 0..@waiting.size {
    every earlier in 0..later { @waiting[earlier].start >= @waiting[later].start }
  }

fn RangeSweep.new(holds: [RangeHold]) -> RangeSweep {
  claim every name: Text, position: Size {
    result.covers(name, position)
      == any hold in holds { hold.name == name and hold.start <= position < hold.end }
  }

  RangeSweep { waiting: holds.sorted_by(hold => -hold.start), ends: Map() }
}

// Moves on to this position, and returns the names of the holds on it. A sweep can't go back.
fn RangeSweep.advance_to(edit self, position: Size) -> List<Text> {
  spec before = old self
  claim every name: Text { result.has(name) == before.covers(name, position) }
  claim every name: Text, later: Size {
    if later >= position { @covers(name, later) == before.covers(name, later) }
  }

  while @waiting.last() is some(hold) and hold.start <= position {
    invariant every name: Text, later: Size {
      if later >= position { @covers(name, later) == before.covers(name, later) }
    }

    edit end = @ends.get_or_insert(hold.name, hold.end)
    end = max(end, hold.end)
    _ = @waiting.pop()
  }

  @ends.retain((_, end) => end > position)
  @ends.keys()
}

// Whether a hold with this name is on a position that the sweep hasn't passed.
spec fn RangeSweep.covers(self, name: Str, position: Int) -> Bool {
  (@ends.get(name) is some(end) and position < end)
    or any hold in @waiting { hold.name == name and hold.start <= position < hold.end }
}
