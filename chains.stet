// One subject's erasure can free another, and theirs a third. Halving finds only a few links of
// such a chain in each round, so between rounds, settling follows the events that they share.

part of forget

// Retries those whom a round refused and its erasures may have freed, and then those whom that may
// have freed. It needn't find them all, since another round follows.
//
// Most settlings are over after two rounds. So as not to slow those, after the first round this
// only starts from bad stand-ins, and gives up at a refusal.
fn History.erase_freed(
  edit self,
  take waiting: Map<Event.Subject, List<Size>>,
  refusals: Map<Event.Subject, Refusal>,
  is_first_round: Bool,
) {
  spec before = old self
  proved require @can_retry(waiting)
  claim @follows_by_erasures(before) and @has_totals_of(before)

  var suspects = Set.of(refusals.keys().filter(subject => refusals[subject] is :bad_stand_in(_)))
  sharers = remove_erased(edit waiting, waiting.keys().filter(subject => not refusals.has(subject)))
  if not is_first_round { suspects.extend(sharers) }

  // Doubling takes a long chain in a few erasures, and a refusal in one wastes little.
  var limit = 1
  loop {
    invariant @follows_by_erasures(before) and @has_totals_of(before)
    invariant @can_retry(waiting)

    batch = @rehearse(waiting, suspects, limit)
    if batch.is_empty() { return }
    _ = @erase(batch) catch _ {
      if is_first_round { return }
      if batch is [subject] { suspects.swap_remove(subject) }
      limit = 1
      continue
    }

    suspects.extend(remove_erased(edit waiting, batch))
    limit = batch.size * 2
  }
}

// Returns those who are left, and shared an event with one of the erased.
fn remove_erased<Subject: Key + Owned + Copy>(
  edit waiting: Map<Subject, List<Size>>,
  erased: [Subject],
) -> List<Subject> {
  changed = Set.of(erased.flat_map(subject => waiting.swap_remove(subject) else []))
  waiting.keys().filter(subject => waiting[subject].any(position => changed.has(position)))
}

// Returns up to `limit` suspects who could be erased in turn without a bad stand-in. This reads
// only their own events, and no totals.
fn History.rehearse(
  self,
  waiting: Map<Event.Subject, List<Size>>,
  suspects: Set<Event.Subject>,
  limit: Int,
) -> List<Event.Subject> {
  proved require @can_retry(waiting)
  claim every subject in result { waiting.has(subject) and suspects.has(subject) }

  var untried = suspects.keys(), batch = List<Event.Subject>()
  var replacements = Map<Size, Entry<Event>>(), stuck_at = Map<Size, List<Event.Subject>>()
  while batch.size < limit and untried.pop() is some(subject) {
    positions = waiting.get(subject) else continue
    alone = Set.of([subject])
    var own = Map<Size, Entry<Event>>(), bad: Size? = none
    for position in positions {
      entry = replacements.get(position) else @entries[position]
      own[position] = entry.redacted(alone) else {
        bad = position
        break
      }
    }

    if bad is some(position) {
      stuck_at.get_or_insert(position, []).push(subject)
      continue
    }

    batch.push(subject)
    for position, entry in take own {
      replacements[position] = entry
      untried.append(stuck_at.swap_remove(position) else [])
    }
  }

  batch
}
