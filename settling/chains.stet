// One subject's erasure can free another, and theirs a third. Halving finds only a few links of
// such a chain in each round, so between rounds, settling follows the events that they share.

part of forget

type Chains<Subject: Key + Owned + Copy> {
  // Those who haven't been erased, each with the positions of their events that aren't held.
  unheld_events: Map<Subject, List<Size>>,
  // Those who may have been freed since they were refused.
  suspects: Set<Subject>,
}

type ChainSearch =
  // Starts from those who were refused for a bad stand-in, and gives up at the first refusal.
  | quick
  // Also starts from those who shared an event with the erased, and goes on past refusals.
  | thorough

// Retries those whom a round refused and its erasures may have freed, and then those whom that may
// have freed. It needn't find them all, since another round follows.
fn History.follow_chains(
  edit self,
  backlog: Backlog<Event.Subject>,
  refusals: Map<Event.Subject, Refusal>,
  search: ChainSearch,
) {
  spec before = old self
  proved require @can_retry(backlog.events)
  claim @follows_by_erasures(before) and @has_totals_of(before)

  var chains = Chains(backlog, refusals)
  sharers = chains.remove_erased(backlog.events.keys().filter(subject => not refusals.has(subject)))
  match search {
    :quick => _ = @erase_until_refused(edit chains)
    :thorough => {
      chains.suspects.extend(sharers)
      @erase_past_refusals(edit chains)
    }
  }
}

// Starts again after each refusal, until no suspect is left to try.
fn History.erase_past_refusals(edit self, edit chains: Chains<Event.Subject>) {
  spec before = old self
  proved require @can_retry(chains.unheld_events)
  claim @follows_by_erasures(before) and @has_totals_of(before)

  loop {
    decreases (chains.unheld_events.size, chains.suspects.size)
    invariant @follows_by_erasures(before) and @has_totals_of(before)
    invariant @can_retry(chains.unheld_events)

    spec start = self
    ending = @erase_until_refused(edit chains)
    proof erasures_add_up(self, start, before)
    :refused(batch) = ending else return
    if batch is [subject] { chains.suspects.swap_remove(subject) }
  }
}

type ChainEnding<Subject> = nobody_free | refused(batch: List<Subject>)

// Erases the suspects who seem to be free, in batches that start with one and double. That takes a
// long chain in a few erasures, and a refusal in one wastes little.
fn History.erase_until_refused(
  edit self,
  edit chains: Chains<Event.Subject>,
) -> ChainEnding<Event.Subject> {
  spec before = old self
  spec given = old chains
  proved require @can_retry(chains.unheld_events)
  claim @follows_by_erasures(before) and @has_totals_of(before)
  claim @can_retry(chains.unheld_events)

  // A batch that's refused before anyone is erased is a single suspect.
  claim if result is :refused(batch) {
    chains.unheld_events.size < given.unheld_events.size
      or (identical(chains, given) and batch is [subject] and chains.suspects.has(subject))
  }

  var limit: Size = 1
  loop {
    decreases chains.unheld_events.size
    invariant @follows_by_erasures(before) and @has_totals_of(before)
    invariant @can_retry(chains.unheld_events)
    invariant chains.unheld_events.size < given.unheld_events.size
      or (identical(chains, given) and limit == 1)

    batch = @rehearse(chains, limit)
    if batch.is_empty() { return :nobody_free }
    spec start = self
    _ = @erase(batch) catch _ { return :refused(batch) }

    prove every subject in batch { @register.subjects.has(subject) and @is_cleared(subject) }
    proof erasures_add_up(self, start, before)
    sharers = chains.remove_erased(batch)
    chains.suspects.extend(sharers)
    limit = batch.size * 2
  }
}

// Has everyone in the backlog, and suspects those who were refused for a bad stand-in.
fn Chains.new(backlog: Backlog<Subject>, refusals: Map<Subject, Refusal>) -> Chains<Subject> {
  claim every subject, positions in result.unheld_events {
    backlog.events.get(subject) is some(all) and every position in positions { all.has(position) }
  }

  var unheld_events = copy backlog.events
  for _, edit positions in unheld_events {
    positions.retain(position => not backlog.holds.has(position))
  }

  suspects = Set.of(refusals.filter((_, refusal) => refusal is :bad_stand_in(_)).keys())
  Chains { unheld_events, suspects }
}

// Returns those who are left, and shared an event with one of the erased.
fn Chains.remove_erased(edit self, erased: [Subject]) -> List<Subject> {
  spec before = old @unheld_events
  claim every subject, positions in @unheld_events { before.get(subject) == positions }
  claim if erased.first() is some(first) and before.has(first) { @unheld_events.size < before.size }

  var changed = Set<Size>()
  for index, subject in erased {
    invariant every other, positions in @unheld_events { before.get(other) == positions }
    invariant if index == 0 {
      identical(@unheld_events, before)
    } else {
      not before.has(erased[0]) or @unheld_events.size < before.size
    }

    if @unheld_events.swap_remove(subject) is some(positions) { changed.extend(positions) }
  }

  @unheld_events.filter((_, positions) => positions.any(position => changed.has(position))).keys()
}
