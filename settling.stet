// Settling works through the open requests. It changes the history only by calling `erase`.

part of forget

// Like a receipt, this names no subject and quotes no event.
pub data Settlement {
  // One for each request that was open, in the order recorded.
  requests: List<RequestReport>,
  rebuilt_snapshots: List<Size>,
}

pub data RequestReport {
  reference: Text,
  // The events that involved the subject and no longer do, whoever they were erased for.
  erased: List<Size>,
  outcome: RequestOutcome,
}

// What's true of a request once the whole call is over.
pub type RequestOutcome =
  | done
  // These are all of the subject's remaining events.
  | held(List<HeldEvent>)
  // Erasing the subject alone would be refused in this way.
  | refused(Refusal)

// Erases the subjects of the open requests. Those who are refused don't stop the rest.
pub fn History.settle(edit self) -> Settlement {
  spec before = old self
  spec open = before.register.requests.filter(request => before.involves(request.subject))

  // No event moves, and one that's held or about nobody on the register stays as it is.
  claim @entries.size == before.entries.size
  claim every position, entry in before.entries {
    if before.is_held(position) or not entry.involves(before.register.subjects) {
      identical(@entries[position], entry)
    }
  }

  // An event changes only for someone on the register who loses all of their unheld events.
  claim @follows_by_erasures(before)
  claim @has_totals_of(before)

  // If everyone on the register can be erased together, that's what happens.
  claim before.refuses_register()
    or identical(@entries, before.erased_log(before.register.subjects))

  // It ends where the next settling would erase nobody.
  claim @is_settled(@open_positions())
  claim if before.is_settled(before.open_positions()) { identical(self, before) }

  // Each request that was open has a report, which is true of the history as it's left.
  claim result.requests.size == open.size
  claim every index, request in open { @is_true_report(result.requests[index], request, before) }

  // The snapshots that are listed are just those after an event that changed.
  claim is_increasing(result.rebuilt_snapshots)
  claim every end: Size {
    result.rebuilt_snapshots.has(end)
      == (@has_snapshot(end) and any position, entry in before.entries {
        position < end and not identical(@entries[position], entry)
      })
  }

  was_open = @open_positions()
  holds = @holds_on_requests()
  (still_open, refusals) = @erase_all_possible(was_open, holds)
  proof holds_are_still_listed(self, before, holds)
  requests = @report_requests(was_open, still_open, refusals, holds, proof_only(before))
  first_erased = requests.filter_map(report => report.erased.first()).min()
  proof first_erased_is_first_change(self, before, requests, first_erased)
  rebuilt_snapshots = if first_erased is some(first) { @snapshots_after(first) } else { [] }
  Settlement { requests, rebuilt_snapshots }
}

// Returns the positions that are still open, and the refusal that erasing each subject alone would
// now get, unless all their events are held.
fn History.erase_all_possible(
  edit self,
  was_open: Map<Event.Subject, List<Size>>,
  holds: Map<Size, List<Text>>,
) -> (Map<Event.Subject, List<Size>>, Map<Event.Subject, Refusal>) {
  spec before = old self
  proved require @lists_open_positions(was_open, @entries.size)
  proved require @lists_holds_on_requests(holds, @entries.size)
  claim @follows_by_erasures(before) and @has_totals_of(before)
  claim before.refuses_register() or identical(@entries, before.erased_log(@register.subjects))
  claim @lists_open_positions(result.0, @entries.size) and @is_settled(result.0)
  claim (identical(self, before) and identical(result.0, was_open))
    or (not before.is_settled(was_open) and identical(result.0, @open_positions()))
  claim @lists_refusals(result.1)

  // One erasure can lift or change another's refusal, so only a round that erases nobody is final.
  // The groups that a round tries depend on the history alone, so the next settling repeats it.
  var open = copy was_open, round: Round = :first
  loop {
    decreases @waiting_count()
    invariant @follows_by_erasures(before) and @has_totals_of(before)
    invariant @lists_open_positions(open, @entries.size)
    invariant (identical(self, before) and identical(open, was_open))
      or (not before.is_settled(was_open) and identical(open, @open_positions()))
    invariant before.refuses_register()
      or identical(self, before)
      or (identical(@entries, before.erased_log(@register.subjects)) and @is_settled(open))

    spec start = self
    proof holds_are_still_listed(self, before, holds)
    if @run_round(open, holds, round) is some(refusals) { return (open, refusals) }
    proof erasures_add_up(self, start, before)
    open = @open_positions()
    round = if round is :backward { :forward } else { :backward }
  }
}

// Turning around frees a whole chain that's in order, even if its subjects share no event.
type Round = first | backward | forward

// Tries to erase everyone who's waiting. If it erases nobody, it returns their refusals.
fn History.run_round(
  edit self,
  open: Map<Event.Subject, List<Size>>,
  holds: Map<Size, List<Text>>,
  round: Round,
) -> Map<Event.Subject, Refusal>? {
  spec before = old self
  proved require @lists_open_positions(open, @entries.size)
  proved require @lists_holds_on_requests(holds, @entries.size)
  claim @follows_by_erasures(before) and @has_totals_of(before)
  claim before.refuses_register()
    or (identical(@entries, before.erased_log(@register.subjects))
      and every subject in @register.subjects { @is_cleared(subject) })

  claim (result is not none) == before.is_settled(open)
  claim if result is some(refusals) {
    identical(self, before) and @lists_refusals(refusals)
  } else {
    @waiting_count() < before.waiting_count()
  }

  waiting = @waiting_subjects(open, holds)
  proof cleared_subjects_are_ignored(self, waiting)
  if waiting.is_empty() { return Map<Event.Subject, Refusal>() }

  prove @register.subjects.has(waiting[0]) and not @is_cleared(waiting[0])
  proof open_subjects_can_be_retried(self, open)
  refused = @erase_by_halves(waiting, is_backward: round is :backward)
  proof erasures_add_up(self, before, before)  // Whoever was cleared still is.
  prove every subject in @register.subjects {
    @is_cleared(subject) or any pair in refused { pair.0 == subject }
  }

  if refused.size == waiting.size { return Map.of_pairs(refused) }

  spec halved = self
  prove any subject in @register.subjects {
    @is_cleared(subject) and not before.is_cleared(subject)
  }

  if not refused.is_empty() { @erase_freed(open, holds, Map.of_pairs(refused), round) }
  proof erasures_add_up(self, halved, before)
  proof fewer_are_waiting(self, before)
  none
}

// Returns those on the register who have an event that isn't held, in the log's order.
fn History.waiting_subjects(
  self,
  open: Map<Event.Subject, List<Size>>,
  holds: Map<Size, List<Text>>,
) -> List<Event.Subject> {
  proved require @lists_open_positions(open, @entries.size)
  proved require @lists_holds_on_requests(holds, @entries.size)
  claim @lists_waiting(result)
  claim identical(result, open.keys().filter(subject => not @is_cleared(subject)))

  prove every subject, positions in open {
    positions.all(position => holds.has(position)) == @is_cleared(subject)
  }

  open.keys().filter(
    subject => open.get(subject) is some(positions)
      and not positions.all(position => holds.has(position))
  )
}

// Erases a group together, or else each half of it, and returns those who are refused even alone.
// Each of those costs two attempts for each time that the group is halved. Going backward starts
// with the second half, but splits in the same place.
fn History.erase_by_halves(
  edit self,
  group: [Event.Subject],
  is_backward: Bool,
) -> List<(Event.Subject, Refusal)> {
  require group.size > 0
  decreases group.size
  spec before = old self
  proved require every subject in group { @register.subjects.has(subject) }
  claim @follows_by_erasures(before) and @has_totals_of(before)
  claim every subject in group {
    @is_cleared(subject) or any pair in result { pair.0 == subject }
  }

  claim before.refuses(group) or (result.is_empty() and @follows_by_erasing(group, before))
  claim (result.size == group.size) == before.refuses_each_half(group)
  claim result.size <= group.size and every pair in result { group.has(pair.0) }
  claim if result.size == group.size {
    identical(self, before) and every pair in result { @refuses_alone(pair.0, pair.1) }
  } else {
    any subject in group { @is_cleared(subject) }
  }

  _ = @erase(group) catch refusal {
    if group is [subject] { return [(subject, refusal)] }
    (front, back) = (group[..group.size / 2], group[group.size / 2..])
    refused = @erase_by_halves(if is_backward { back } else { front }, is_backward)
    return refused + @erase_by_halves(if is_backward { front } else { back }, is_backward)
  }

  proof erased_group_is_not_refused(self, before, group, Set.of(group))
  prove @is_cleared(group[0]) and every subject in group { @is_cleared(subject) }
  prove @follows_by_erasures(before)
  []
}

fn History.report_requests(
  self,
  was_open: Map<Event.Subject, List<Size>>,
  still_open: Map<Event.Subject, List<Size>>,
  refusals: Map<Event.Subject, Refusal>,
  holds: Map<Size, List<Text>>,
  before: ProofOnly<History<Event, State>>,
) -> List<RequestReport> {
  spec open = @register.requests.filter(request => before.involves(request.subject))
  proved require identical(@register, before.register)
  proved require before.lists_open_positions(was_open, before.entries.size)
  proved require @lists_open_positions(still_open, @entries.size)
  proved require @lists_holds_on_requests(holds, @entries.size)
  proved require @lists_refusals(refusals)
  claim result.size == open.size
  claim every index, request in open { @is_true_report(result[index], request, before) }

  prove every request in @register.requests {
    was_open.has(request.subject) == before.involves(request.subject)
  }

  requests = @register.requests.filter(request => was_open.has(request.subject))
  prove identical(requests, open)
  var reports = List<RequestReport>()
  for index, request in requests {
    invariant reports.size == index
    invariant every done, report in reports { @is_true_report(report, requests[done], before) }

    left = still_open.get(request.subject) else []
    erased = difference(was_open[request.subject], left)
    outcome = @outcome_for(request.subject, left, refusals, holds)
    reports.push(RequestReport { reference: request.reference, erased, outcome })
  }

  reports
}

fn difference(positions: [Size], left_out: [Size]) -> List<Size> {
  claim if is_increasing(positions) { is_increasing(result) }
  claim every position: Size {
    result.has(position) == (positions.has(position) and not left_out.has(position))
  }

  unwanted = Set.of(left_out)
  positions.filter(position => not unwanted.has(position))
}

// Takes the positions that still involve the subject.
fn History.outcome_for(
  self,
  subject: Event.Subject,
  left: [Size],
  refusals: Map<Event.Subject, Refusal>,
  holds: Map<Size, List<Text>>,
) -> RequestOutcome {
  proved require @register.subjects.has(subject) and @lists_holds_on_requests(holds, @entries.size)
  proved require is_increasing(left)
    and every position: Size { left.has(position) == @names_at(position, subject) }
  proved require if refusals.get(subject) is some(refusal) {
    @refuses_alone(subject, refusal)
  } else {
    @is_cleared(subject)
  }

  claim @has_outcome(subject, result)

  if left.is_empty() { return :done }
  prove @names_at(left[0], subject)
  if refusals.get(subject) is some(refusal) { return :refused(refusal) }
  :held(left.map(position => HeldEvent { position, holds: holds[position] }))
}

// Returns the position of each held event about someone on the register, with the names of the
// holds on it. Calling `holds_on` for each would read all the range holds every time.
fn History.holds_on_requests(self) -> Map<Size, List<Text>> {
  claim @lists_holds_on_requests(result, @entries.size)

  if @holds.on_subjects.is_empty() and @holds.on_ranges.is_empty() { return Map() }

  var holds = Map<Size, List<Text>>(), ranges = RangeSweep(@holds.on_ranges)
  for position, entry in @entries {
    invariant @lists_holds_on_requests(holds, position)
    invariant every earlier, _ in holds { earlier < position }
    invariant every name: Text, later: Size {
      if later >= position {
        ranges.covers(name, later) == @holds.covers_position(name, later)
      }
    }

    subjects = entry.subjects()
    if not subjects.any(subject => @register.subjects.has(subject)) { continue }
    by_range = ranges.advance_to(position)
    prove every hold in @holds.on_ranges {
      if hold.start <= position < hold.end { by_range.has(hold.name) }
    }

    // Few events are held, and this is quicker than listing no names.
    if by_range.is_empty() and not subjects.any(subject => @holds.on_subjects.has(subject)) {
      continue
    }

    names = @with_subject_holds(position, by_range)
    if not names.is_empty() { holds[position] = names }
  }

  holds
}
