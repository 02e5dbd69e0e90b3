// Settling goes in rounds, each of which tries to erase everyone who's still waiting.

part of forget

// Returns the positions that are still open, and the refusal that erasing each subject alone would
// now get, unless all their events are held.
fn History.erase_all_possible(
  edit self,
  was_open: Map<Event.Subject, List<Size>>,
  holds: Map<Size, List<Text>>,
) -> (Map<Event.Subject, List<Size>>, Map<Event.Subject, Refusal>) {
  spec before = old self
  proved require @lists_open_positions(was_open, @entries.size)
  proved require @lists_holds_on_requests(holds, @entries.size)
  claim @follows_by_erasures(before) and @has_totals_of(before)
  claim before.refuses_register() or identical(@entries, before.erased_log(@register.subjects))
  claim @lists_open_positions(result.0, @entries.size) and @is_settled(result.0)
  claim (identical(self, before) and identical(result.0, was_open))
    or (not before.is_settled(was_open) and identical(result.0, @open_positions()))
  claim @lists_refusals(result.1)

  // One erasure can lift or change another's refusal, so only a round that erases nobody is final.
  // The groups that a round tries depend on the history alone, so the next settling repeats it.
  var open = copy was_open, round: Round = :first
  loop {
    decreases @waiting_count()
    invariant @follows_by_erasures(before) and @has_totals_of(before)
    invariant @lists_open_positions(open, @entries.size)
    invariant (identical(self, before) and identical(open, was_open))
      or (not before.is_settled(was_open) and identical(open, @open_positions()))
    invariant before.refuses_register()
      or identical(self, before)
      or (identical(@entries, before.erased_log(@register.subjects)) and @is_settled(open))

    spec start = self
    proof holds_are_still_listed(self, before, holds)
    if @run_round(open, holds, round) is some(refusals) { return (open, refusals) }
    proof erasures_add_up(self, start, before)
    open = @open_positions()
    round = if round is :backward { :forward } else { :backward }
  }
}

// Turning around frees a whole chain that's in order, even if its subjects share no event.
type Round = first | backward | forward

// Tries to erase everyone who's waiting. If it erases nobody, it returns their refusals.
fn History.run_round(
  edit self,
  open: Map<Event.Subject, List<Size>>,
  holds: Map<Size, List<Text>>,
  round: Round,
) -> Map<Event.Subject, Refusal>? {
  spec before = old self
  proved require @lists_open_positions(open, @entries.size)
  proved require @lists_holds_on_requests(holds, @entries.size)
  claim @follows_by_erasures(before) and @has_totals_of(before)
  claim before.refuses_register()
    or (identical(@entries, before.erased_log(@register.subjects))
      and every subject in @register.subjects { @is_cleared(subject) })

  claim (result is not none) == before.is_settled(open)
  claim if result is some(refusals) {
    identical(self, before) and @lists_refusals(refusals)
  } else {
    @waiting_count() < before.waiting_count()
  }

  waiting = @waiting_subjects(open, holds)
  proof cleared_subjects_are_ignored(self, waiting)
  if waiting.is_empty() { return Map<Event.Subject, Refusal>() }

  prove @register.subjects.has(waiting[0]) and not @is_cleared(waiting[0])
  proof open_subjects_can_be_retried(self, open)
  refused = @erase_by_halves(waiting, is_backward: round is :backward)
  proof erasures_add_up(self, before, before)  // Whoever was cleared still is.
  prove every subject in @register.subjects {
    @is_cleared(subject) or any pair in refused { pair.0 == subject }
  }

  if refused.size == waiting.size { return Map.of_pairs(refused) }

  spec halved = self
  prove any subject in @register.subjects {
    @is_cleared(subject) and not before.is_cleared(subject)
  }

  if not refused.is_empty() { @erase_freed(open, holds, Map.of_pairs(refused), round) }
  proof erasures_add_up(self, halved, before)
  proof fewer_are_waiting(self, before)
  none
}

// Returns those on the register who have an event that isn't held, in the log's order.
fn History.waiting_subjects(
  self,
  open: Map<Event.Subject, List<Size>>,
  holds: Map<Size, List<Text>>,
) -> List<Event.Subject> {
  proved require @lists_open_positions(open, @entries.size)
  proved require @lists_holds_on_requests(holds, @entries.size)
  claim @lists_waiting(result)
  claim identical(result, open.keys().filter(subject => not @is_cleared(subject)))

  prove every subject, positions in open {
    positions.all(position => holds.has(position)) == @is_cleared(subject)
  }

  open.keys().filter(
    subject => open.get(subject) is some(positions)
      and not positions.all(position => holds.has(position))
  )
}

// Whether a round would erase nobody, given each open subject's positions.
pub spec fn History.is_settled(self, open: Map<Event.Subject, List<Size>>) -> Bool {
  (every subject in @register.subjects { @is_cleared(subject) })
    or @refuses_each_half(open.keys().filter(subject => not @is_cleared(subject)))
}
