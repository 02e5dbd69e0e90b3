// A rehearsal finds who could be erased in turn without a bad stand-in. It reads only their own
// events, and no totals, so it's far cheaper than an erasure.

part of forget

type Rehearsal<Event: Erasable> {
  // The next to be tried is last.
  untried: List<Event.Subject>,
  // What the log would hold, once those who were found free had been erased.
  replacements: Map<Size, Entry<Event>> = Map(),
  // Those whose stand-in was bad, by its event's position. They wait for that event to change.
  parked: Map<Size, List<Event.Subject>> = Map(),
}

type Trial<Event: Erasable> = free(replacements: Map<Size, Entry<Event>>) | stuck(position: Size)

// Returns up to `limit` suspects who could be erased in turn.
fn History.rehearse(self, chains: Chains<Event.Subject>, limit: Size) -> List<Event.Subject> {
  proved require @can_retry(chains.unheld_events)
  claim every subject in result {
    chains.unheld_events.has(subject) and chains.suspects.has(subject)
  }

  claim result.size <= limit

  var rehearsal = Rehearsal<Event> { untried: chains.suspects.keys() }
  var batch = List<Event.Subject>()
  while batch.size < limit and rehearsal.untried.pop() is some(subject) {
    decreases (limit - batch.size, rehearsal.untried.size)
    invariant every who in batch { chains.unheld_events.has(who) and chains.suspects.has(who) }
    invariant rehearsal.has_only(chains.suspects)

    positions = chains.unheld_events.get(subject) else continue
    match take rehearsal.try_alone(subject, positions, @entries) {
      :stuck(position) => rehearsal.park(subject, position)
      :free(replacements) => {
        batch.push(subject)
        rehearsal.replace_and_wake(replacements)
      }
    }
  }

  batch
}

// Tries one subject's stand-ins, on their events as the rehearsal has left them.
fn Rehearsal.try_alone(
  self,
  subject: Event.Subject,
  positions: [Size],
  log: [Entry<Event>],
) -> Trial<Event> {
  proved require every position in positions { position < log.size }

  alone = Set.of([subject])
  var replacements = Map<Size, Entry<Event>>()
  for position in positions {
    entry = @replacements.get(position) else log[position]
    replacements[position] = entry.redacted(alone) else return :stuck(position)
  }

  :free(replacements)
}

fn Rehearsal.park(edit self, subject: Event.Subject, position: Size) {
  @parked.get_or_insert(position, []).push(subject)
}

// Those who were parked at these events are to be tried again.
fn Rehearsal.replace_and_wake(edit self, take replacements: Map<Size, Entry<Event>>) {
  claim every suspects: Set<Event.Subject> {
    if (old self).has_only(suspects) { @has_only(suspects) }
  }

  for position, entry in take replacements {
    invariant every suspects: Set<Event.Subject> {
      if (old self).has_only(suspects) { @has_only(suspects) }
    }

    @replacements[position] = entry
    @untried.append(@parked.swap_remove(position) else [])
  }
}

// Whether all who are untried or parked are among these suspects.
spec fn Rehearsal.has_only(self, suspects: Set<Event.Subject>) -> Bool {
  (every who in @untried { suspects.has(who) }) and every _, stuck in @parked {
    every who in stuck { suspects.has(who) }
  }
}
