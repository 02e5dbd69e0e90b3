// One subject's erasure can free another, and theirs a third. Halving finds only a few links of
// such a chain in each round, so between rounds, settling follows the events that they share.

part of forget

// A quick search only starts from bad stand-ins, and gives up at a refusal.
type ChainSearch = quick | thorough

// Retries those whom a round refused and its erasures may have freed, and then those whom that may
// have freed. It needn't find them all, since another round follows.
fn History.follow_chains(
  edit self,
  backlog: Backlog<Event.Subject>,
  refusals: Map<Event.Subject, Refusal>,
  search: ChainSearch,
) {
  spec before = old self
  proved require @can_retry(backlog.events)
  claim @follows_by_erasures(before) and @has_totals_of(before)

  var waiting = copy backlog.events
  for _, edit positions in waiting {
    positions.retain(position => not backlog.holds.has(position))
  }

  var suspects = Set.of(refusals.filter((_, refusal) => refusal is :bad_stand_in(_)).keys())
  sharers = remove_erased(edit waiting, waiting.keys().filter(subject => not refusals.has(subject)))
  if search is :thorough { suspects.extend(sharers) }

  // Doubling takes a long chain in a few erasures, and a refusal in one wastes little.
  var limit: Size = 1
  loop {
    decreases (waiting.size, suspects.size, limit)
    invariant @follows_by_erasures(before) and @has_totals_of(before)
    invariant @can_retry(waiting)

    batch = @rehearse(waiting, suspects, limit)
    if batch.is_empty() { return }
    spec start = self
    _ = @erase(batch) catch _ {
      if search is :quick { return }
      if batch is [subject] { suspects.swap_remove(subject) }
      limit = 1
      continue
    }

    prove every subject in batch { @register.subjects.has(subject) and @is_cleared(subject) }
    proof erasures_add_up(self, start, before)
    suspects.extend(remove_erased(edit waiting, batch))
    limit = batch.size * 2
  }
}

// Returns those who are left, and shared an event with one of the erased.
fn remove_erased<Subject: Key + Owned + Copy>(
  edit waiting: Map<Subject, List<Size>>,
  erased: [Subject],
) -> List<Subject> {
  claim every subject, positions in waiting { (old waiting).get(subject) == positions }
  claim if erased.first() is some(first) and (old waiting).has(first) {
    waiting.size < old waiting.size
  }

  var changed = Set<Size>()
  for index, subject in erased {
    invariant every other, positions in waiting { (old waiting).get(other) == positions }
    invariant if index == 0 {
      identical(waiting, old waiting)
    } else {
      not (old waiting).has(erased[0]) or waiting.size < old waiting.size
    }

    if waiting.swap_remove(subject) is some(positions) { changed.extend(positions) }
  }

  waiting.filter((_, positions) => positions.any(position => changed.has(position))).keys()
}

// Returns up to `limit` suspects who could be erased in turn without a bad stand-in. This reads
// only their own events, and no totals.
fn History.rehearse(
  self,
  waiting: Map<Event.Subject, List<Size>>,
  suspects: Set<Event.Subject>,
  limit: Size,
) -> List<Event.Subject> {
  proved require @can_retry(waiting)
  claim every subject in result { waiting.has(subject) and suspects.has(subject) }
  claim result.size <= limit

  var untried = suspects.keys(), batch = List<Event.Subject>()
  var replacements = Map<Size, Entry<Event>>(), stuck_at = Map<Size, List<Event.Subject>>()
  while batch.size < limit and untried.pop() is some(subject) {
    decreases (limit - batch.size, untried.size)
    invariant every who in batch { waiting.has(who) and suspects.has(who) }
    invariant every who in untried { suspects.has(who) }
    invariant every _, stuck in stuck_at {
      every who in stuck { suspects.has(who) }
    }

    positions = waiting.get(subject) else continue
    alone = Set.of([subject])
    var own = Map<Size, Entry<Event>>(), bad: Size? = none
    for position in positions {
      entry = replacements.get(position) else @entries[position]
      own[position] = entry.redacted(alone) else {
        bad = position
        break
      }
    }

    if bad is some(position) {
      stuck_at.get_or_insert(position, []).push(subject)
      continue
    }

    batch.push(subject)
    for position, entry in take own {
      invariant every who in untried { suspects.has(who) }
      invariant every _, stuck in stuck_at {
        every who in stuck { suspects.has(who) }
      }

      replacements[position] = entry
      untried.append(stuck_at.swap_remove(position) else [])
    }
  }

  batch
}
