// Settling goes in rounds, each of which tries to erase everyone who's still waiting.

part of forget

// What came of trying everyone who was waiting.
type Round<Subject: Key> {
  has_erased: Bool = false,
  // Those who were refused even alone, in the order that they were tried.
  refusals: Map<Subject, Refusal> = Map(),
}

// Keeps the backlog up to date. Returns the refusal that erasing each subject alone would now get,
// unless all their events are held.
fn History.erase_in_rounds(
  edit self,
  edit backlog: Backlog<Event.Subject>,
) -> Map<Event.Subject, Refusal> {
  spec before = old self
  spec events_before = old backlog.events
  proved require @has_backlog(backlog)
  claim @follows_by_erasures(before) and @has_totals_of(before)
  claim before.refuses_register() or identical(@entries, before.erased_log(@register.subjects))
  claim @has_backlog(backlog) and @is_settled(backlog.events)
  claim (identical(self, before) and identical(backlog.events, events_before))
    or (not before.is_settled(events_before) and identical(backlog.events, @open_positions()))
  claim @lists_refusals(result)

  // One erasure can lift or change another's refusal, so only a round that erases nobody is final.
  // The groups that a round tries depend on the history alone, so the next settling repeats it.
  var direction: Direction = :forward, search: ChainSearch = :quick
  loop {
    decreases @waiting_count()
    invariant @follows_by_erasures(before) and @has_totals_of(before)
    invariant @has_backlog(backlog)
    invariant (identical(self, before) and identical(backlog.events, events_before))
      or (not before.is_settled(events_before) and identical(backlog.events, @open_positions()))
    invariant before.refuses_register()
      or identical(self, before)
      or (identical(@entries, before.erased_log(@register.subjects))
        and @is_settled(backlog.events))

    spec start = self
    round = @run_round(backlog, direction)
    if not round.has_erased { return round.refusals }

    spec halved = self
    proof backlog_can_be_retried(start, backlog)
    if not round.refusals.is_empty() { @follow_chains(backlog, round.refusals, search) }
    proof erasures_add_up(self, halved, start)
    proof erasures_add_up(self, start, before)
    proof fewer_are_waiting(self, start)
    proof holds_are_still_listed(self, start, backlog.holds)
    backlog.events = @open_positions()

    // Turning around frees a whole chain that's in order, even if its subjects share no event.
    direction = if direction is :forward { :backward } else { :forward }

    // Most settlings are over after two rounds, so only the longer ones pay for a thorough search.
    search = :thorough
  }
}

fn History.run_round(
  edit self,
  backlog: Backlog<Event.Subject>,
  direction: Direction,
) -> Round<Event.Subject> {
  spec before = old self
  proved require @has_backlog(backlog)
  claim @follows_by_erasures(before) and @has_totals_of(before)
  claim before.refuses_register()
    or (identical(@entries, before.erased_log(@register.subjects))
      and result.refusals.is_empty()
      and every subject in @register.subjects { @is_cleared(subject) })

  claim result.has_erased != before.is_settled(backlog.events)
  claim if result.has_erased {
    any subject in @register.subjects { @is_cleared(subject) and not before.is_cleared(subject) }
  } else {
    identical(self, before) and @lists_refusals(result.refusals)
  }

  var round = Round<Event.Subject> {}
  waiting = @waiting_subjects(backlog)
  proof cleared_subjects_are_ignored(self, waiting)
  if waiting.is_empty() { return round }

  prove @register.subjects.has(waiting[0]) and not @is_cleared(waiting[0])
  @erase_by_halves(waiting, direction, edit round)
  proof erasures_add_up(self, before, before)  // Whoever was cleared still is.
  prove every subject in @register.subjects { @is_cleared(subject) or round.refusals.has(subject) }
  round
}

// Whether a round would erase nobody, given each open subject's positions.
pub spec fn History.is_settled(self, events: Map<Event.Subject, List<Size>>) -> Bool {
  (every subject in @register.subjects { @is_cleared(subject) })
    or @refuses_each_half(events.keys().filter(subject => not @is_cleared(subject)))
}
