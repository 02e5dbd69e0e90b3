// An erasure is first worked out in full, without touching the history, and only then carried out.
// So nothing has to be undone when one is refused.

part of forget

type Plan<Event: Erasable, State: View<Event>> {
  replacements: Map<Size, Entry<Event>>,
  rebuilt: Rebuilt<State>,
  receipt: Receipt,
}

// The views at the end of the log, and the snapshots that take the place of the history's last few.
type Rebuilt<State> { views: Map<Text, State>, snapshots: List<Snapshot<State>> }

// Erases these subjects from every event that isn't under a hold, and rebuilds the views and
// snapshots. If it's refused, nothing changes.
pub fn History.erase(edit self, subjects: [Event.Subject]) -> Receipt fails Refusal {
  Plan { replacements, rebuilt, receipt } = @plan(Set.of(subjects))
  for position, entry in take replacements { @entries[position] = entry }
  @snapshots.truncate(@snapshots.size - rebuilt.snapshots.size)
  @snapshots.append(take rebuilt.snapshots)
  @views = take rebuilt.views
  receipt
}

// Returns the receipt or the refusal that `erase` would, without erasing anything.
pub fn History.preview(self, subjects: [Event.Subject]) -> Receipt fails Refusal {
  @plan(Set.of(subjects)).receipt
}

fn History.plan(self, chosen: Set<Event.Subject>) -> Plan<Event, State> fails Refusal {
  var replacements = Map<Size, Entry<Event>>(), receipt = Receipt {}
  for position, entry in @entries {
    if not entry.concerns_any(chosen) { continue }
    holds = @holds_on(position)
    if not holds.is_empty() {
      receipt.held_events.push(HeldEvent { position, holds })
      continue
    }

    replacement = entry.redacted(chosen) else fail Refusal.bad_stand_in(position)
    if replacement is :blank {
      receipt.blanked.push(position)
    } else {
      receipt.replaced.push(position)
    }

    replacements[position] = replacement
  }

  rebuilt = @rebuild(replacements)
  for index, before in @snapshots.last_items(rebuilt.snapshots.size) {
    check_totals<Event, State>(before.views, rebuilt.snapshots[index].views, before.position)
  }

  check_totals<Event, State>(@views, rebuilt.views, @entries.size)
  receipt.rebuilt_snapshots = rebuilt.snapshots.map(snapshot => snapshot.position)
  receipt.changed_views = changed_views(@views, rebuilt.views)
  if receipt.held_events.first() is some(held) {
    receipt.held_snapshots = @snapshots_after(held.position)
  }

  Plan { replacements, rebuilt, receipt }
}

// Rebuilds all that comes after the first replacement, in one pass over the log.
fn History.rebuild(self, replacements: Map<Size, Entry<Event>>) -> Rebuilt<State> {
  first = replacements.keys().min() else return Rebuilt { views: @views, snapshots: [] }
  var replay = Snapshot { position: first, views: @views_at(first) }
  var snapshots = List<Snapshot<State>>()
  for position in @snapshots_after(first) {
    replay.advance_to(position, @entries, replacements)
    snapshots.push(replay)
  }

  replay.advance_to(@entries.size, @entries, replacements)
  Rebuilt { views: replay.views, snapshots }
}
