// Settling works through the open requests. It changes the history only by calling `erase`.

part of forget

// Like a receipt, this names no subject and quotes no event.
pub data Settlement {
  // One for each request that was open, in the order recorded.
  requests: List<RequestReport>,
  rebuilt_snapshots: List<Size>,
}

pub data RequestReport {
  reference: Text,
  // The events that involved the subject and no longer do, whoever they were erased for.
  erased: List<Size>,
  outcome: RequestOutcome,
}

// What's true of a request once the whole call is over.
pub type RequestOutcome =
  | done
  // These are all of the subject's remaining events.
  | held(List<HeldEvent>)
  // Erasing the subject alone would be refused in this way.
  | refused(Refusal)

// Erases the subjects of the open requests. Those who are refused don't stop the rest.
pub fn History.settle(edit self) -> Settlement {
  spec before = old self
  spec open = before.register.requests.filter(request => before.involves(request.subject))
  spec everyone = open.map(request => request.subject)

  // No event moves, and one that's held or about nobody on the register stays as it is.
  claim @entries.size == before.entries.size
  claim every position, entry in before.entries {
    if before.is_held(position) or not entry.involves(before.register.subjects) {
      identical(@entries[position], entry)
    }
  }

  // An event changes only for someone on the register who loses all of their unheld events.
  claim @follows_by_erasures(before)
  claim @has_totals_of(before)

  // If the open requests' subjects can all be erased together, that's what happens.
  claim before.refuses(everyone) or @follows_by_erasing(everyone, before)

  // Each request that was open has a report, which is true of the history as it's left.
  claim result.requests.size == open.size
  claim every index, request in open { @is_true_report(result.requests[index], request, before) }

  // The snapshots that are listed are just those after an event that changed.
  claim is_increasing(result.rebuilt_snapshots)
  claim every end: Size {
    result.rebuilt_snapshots.has(end)
      == (@has_snapshot(end) and any position, entry in before.entries {
        position < end and not identical(@entries[position], entry)
      })
  }

  was_open = @open_positions()
  holds = @holds_on_requests()
  (still_open, refusals) = @erase_all_possible(was_open, holds)
  requests = @report_requests(was_open, still_open, refusals, holds, proof_only(before))
  first_erased = requests.filter_map(report => report.erased.first()).min()
  proof first_erased_is_first_change(self, before, requests, first_erased)
  rebuilt_snapshots = if first_erased is some(first) { @snapshots_after(first) } else { [] }
  Settlement { requests, rebuilt_snapshots }
}

// Returns the positions that are still open, and the refusal that erasing each subject alone would
// now get, unless all their events are held.
fn History.erase_all_possible(
  edit self,
  was_open: Map<Event.Subject, List<Size>>,
  holds: Map<Size, List<Text>>,
) -> (Map<Event.Subject, List<Size>>, Map<Event.Subject, Refusal>) {
  // One erasure can lift or change another's refusal, so only a round that erases nobody is final.
  // The groups that a round tries depend on the history alone, so the next settling repeats it.
  var open = copy was_open, is_first_round = true, is_backward = false
  loop {
    waiting = open.keys().filter(subject => open[subject].any(position => not holds.has(position)))
    if waiting.is_empty() { return (open, Map()) }

    refused = @erase_by_halves(waiting, is_backward)
    if refused.size == waiting.size { return (open, Map.of_pairs(refused)) }
    if not refused.is_empty() {
      unheld = Map.of(
        waiting,
        subject => (subject, open[subject].filter(position => not holds.has(position))),
      )
      @erase_freed(unheld, Map.of_pairs(refused), is_first_round)
    }

    open = @open_positions()
    is_first_round = false

    // Turning around frees a whole chain that's in order, even if its subjects share no event.
    is_backward = not is_backward
  }
}

// Erases a group together, or else each half of it, and returns those who are refused even alone.
// Each of those costs two attempts for each time that the group is halved. Going backward starts
// with the second half, but splits in the same place.
fn History.erase_by_halves(
  edit self,
  group: [Event.Subject],
  is_backward: Bool,
) -> List<(Event.Subject, Refusal)> {
  require group.size > 0
  decreases group.size
  spec before = old self
  proved require every subject in group { @register.subjects.has(subject) }
  claim @follows_by_erasures(before) and @has_totals_of(before)
  claim every subject in group {
    @is_cleared(subject) or any pair in result { pair.0 == subject }
  }

  claim before.refuses(group) or (result.is_empty() and @follows_by_erasing(group, before))
  claim result.size <= group.size and every pair in result { group.has(pair.0) }
  claim if result.size == group.size {
    identical(self, before) and every pair in result { @refuses_alone(pair.0, pair.1) }
  }

  _ = @erase(group) catch refusal {
    if group is [subject] { return [(subject, refusal)] }
    (front, back) = (group[..group.size / 2], group[group.size / 2..])
    refused = @erase_by_halves(if is_backward { back } else { front }, is_backward)
    return refused + @erase_by_halves(if is_backward { front } else { back }, is_backward)
  }

  []
}

fn History.report_requests(
  self,
  was_open: Map<Event.Subject, List<Size>>,
  still_open: Map<Event.Subject, List<Size>>,
  refusals: Map<Event.Subject, Refusal>,
  holds: Map<Size, List<Text>>,
  before: ProofOnly<History<Event, State>>,
) -> List<RequestReport> {
  spec open = @register.requests.filter(request => before.involves(request.subject))
  proved require identical(@register, before.register)
  proved require before.lists_open_positions(was_open, before.entries.size)
  proved require @lists_open_positions(still_open, @entries.size)
  proved require @lists_holds_on_requests(holds, @entries.size)
  proved require every subject, _ in was_open { refusals.has(subject) or @is_cleared(subject) }
  proved require every subject, refusal in refusals { @refuses_alone(subject, refusal) }
  claim result.size == open.size
  claim every index, request in open { @is_true_report(result[index], request, before) }

  prove every request in @register.requests {
    was_open.has(request.subject) == before.involves(request.subject)
  }

  requests = @register.requests.filter(request => was_open.has(request.subject))
  prove identical(requests, open)
  var reports = List<RequestReport>()
  for index, request in requests {
    invariant reports.size == index
    invariant every done, report in reports { @is_true_report(report, requests[done], before) }

    left = still_open.get(request.subject) else []
    erased = difference(was_open[request.subject], left)
    outcome = @outcome_for(request.subject, left, refusals, holds)
    reports.push(RequestReport { reference: request.reference, erased, outcome })
  }

  reports
}

fn difference(positions: [Size], left_out: [Size]) -> List<Size> {
  claim if is_increasing(positions) { is_increasing(result) }
  claim every position: Size {
    result.has(position) == (positions.has(position) and not left_out.has(position))
  }

  unwanted = Set.of(left_out)
  positions.filter(position => not unwanted.has(position))
}

// Takes the positions that still involve the subject.
fn History.outcome_for(
  self,
  subject: Event.Subject,
  left: [Size],
  refusals: Map<Event.Subject, Refusal>,
  holds: Map<Size, List<Text>>,
) -> RequestOutcome {
  proved require @register.subjects.has(subject) and @lists_holds_on_requests(holds, @entries.size)
  proved require is_increasing(left)
    and every position: Size { left.has(position) == @names_at(position, subject) }
  proved require if refusals.get(subject) is some(refusal) {
    @refuses_alone(subject, refusal)
  } else {
    @is_cleared(subject)
  }

  claim @has_outcome(subject, result)

  if left.is_empty() { return :done }
  prove @names_at(left[0], subject)
  if refusals.get(subject) is some(refusal) { return :refused(refusal) }
  :held(left.map(position => HeldEvent { position, holds: holds[position] }))
}

// Returns the position of each held event about someone on the register, with the names of the
// holds on it. Calling `holds_on` for each would read all the range holds every time.
fn History.holds_on_requests(self) -> Map<Size, List<Text>> {
  claim @lists_holds_on_requests(result, @entries.size)

  var holds = Map<Size, List<Text>>(), ranges = RangeSweep(@holds.on_ranges)
  for position, entry in @entries {
    invariant @lists_holds_on_requests(holds, position)
    invariant every name: Text, later: Size {
      if later >= position {
        ranges.covers(name, later) == @holds.covers_position(name, later)
      }
    }

    if not entry.concerns_any(@register.subjects) { continue }
    names = @with_subject_holds(position, ranges.advance_to(position))
    if not names.is_empty() { holds[position] = names }
  }

  holds
}
