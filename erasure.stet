// An erasure is first worked out in full, without touching the history, and only then carried out.
// So nothing has to be undone when one is refused.

part of forget

type Plan<Event: Erasable, State: View<Event>> {
  replacements: Map<Size, Entry<Event>>,
  rebuilt: Rebuilt<State>,
  receipt: Receipt,
}

// The views at the end of the log, and the snapshots that take the place of the history's last few.
type Rebuilt<State> { views: Map<Text, State>, snapshots: List<Snapshot<State>> }

// Erases these subjects from every event that isn't under a hold, and rebuilds the views and
// snapshots. If it's refused, nothing changes.
pub fn History.erase(edit self, subjects: [Event.Subject]) -> Receipt fails Refusal {
  spec before = old self
  spec chosen = Set.of(subjects)

  // A refusal changes nothing.
  claim if fails { identical(self, before) }

  // It's refused only for a bad stand-in or an altered total, and says which.
  claim if fails refusal { before.justifies(refusal, chosen) }

  // No event moves, and one that's about others or under a hold stays as it is.
  claim @entries.size == before.entries.size and identical(@holds, before.holds)
  claim every position, entry in before.entries {
    if not entry.involves(chosen) or before.is_held(position) {
      identical(@entries[position], entry)
    }
  }

  // Each of the others becomes just the stand-in or the blank that the program gave for it.
  claim if succeeds {
    every position, entry in before.entries {
      if entry.involves(chosen) and not before.is_held(position) {
        identical(some(@entries[position]), entry.offered(chosen))
      }
    }
  }

  // Only a held event can still involve a subject, and then the receipt isn't complete.
  claim if succeeds {
    every position, entry in @entries {
      if entry.involves(chosen) { before.is_held(position) and not result.is_complete() }
    }
  }

  claim if succeeds {
    result.is_complete() or any entry in @entries { entry.involves(chosen) }
  }

  // No protected total changes, at the end of the log or in any snapshot, and no snapshot is lost.
  claim @has_totals_of(before)

  // The receipt lists each event about a subject as blanked, replaced or held, whichever it is, and
  // lists no others.
  claim if succeeds {
    every position: Size {
      is_about = before.entries.get(position) is some(entry) and entry.involves(chosen)
      is_erased = is_about and not before.is_held(position)
      result.blanked.has(position) == (is_erased and @entries[position] is :blank)
        and result.replaced.has(position) == (is_erased and @entries[position] is :stand_in(_))
        and result.lists_as_held(position) == (is_about and not is_erased)
        and (if is_erased { @entries[position] is not :original(_) })
    }
  }

  // No position is listed twice, so a program can count what was erased.
  claim if succeeds { result.is_in_order() }

  // It also lists just the holds, snapshots and views that were involved.
  claim if succeeds {
    before.lists_holds(result)
      and before.lists_held_snapshots(result)
      and before.lists_rebuilt_snapshots(result)
  }

  claim if succeeds and result.lists_any_erased() {
    every name: Text {
      result.changed_views.has(name) == (@views.has(name) and before.views[name] != @views[name])
    }
  }

  // If no event was erased, no view is said to have changed.
  claim if succeeds and not result.lists_any_erased() { result.changed_views.is_empty() }

  Plan { replacements, rebuilt, receipt } = @plan(Set.of(subjects))
  @carry_out(replacements, rebuilt)
  receipt
}

fn History.carry_out(
  edit self,
  replacements: Map<Size, Entry<Event>>,
  take rebuilt: Rebuilt<State>,
) {
  proved require every position, _ in replacements { position < @entries.size }
  proved require @is_rebuild(replacements, rebuilt)

  replace_entries(edit @entries, replacements)
  @snapshots.truncate(@snapshots.size - rebuilt.snapshots.size)
  @snapshots.append(take rebuilt.snapshots)
  @views = take rebuilt.views
}

fn replace_entries<Event: Erasable>(
  edit entries: List<Entry<Event>>,
  replacements: Map<Size, Entry<Event>>,
) {
  proved require every position, _ in replacements { position < entries.size }
  claim identical(entries, with_replacements(old entries, replacements))

  for position, entry in replacements {
    invariant every other, was in old entries {
      identical(
        entries[other],
        if _rest.has(other) { was } else { replacements.get(other) else was },
      )
    }

    entries[position] = entry
  }
}

// Returns the receipt or the refusal that `erase` would, without erasing anything.
pub fn History.preview(self, subjects: [Event.Subject]) -> Receipt fails Refusal {
  @plan(Set.of(subjects)).receipt
}

fn History.plan(self, chosen: Set<Event.Subject>) -> Plan<Event, State> fails Refusal {
  claim if succeeds {
    @is_erasure(chosen, result.replacements, result.receipt, @entries.size)
  }

  claim if succeeds { @is_rebuild(result.replacements, result.rebuilt) }
  claim if succeeds { @keeps_all_totals(result.rebuilt) }
  claim if succeeds {
    @lists_holds(result.receipt) and @lists_held_snapshots(result.receipt)
  }

  claim if succeeds { @lists_rebuilt_snapshots(result.receipt) }
  claim if succeeds { result.receipt.is_in_order() }
  claim if succeeds {
    every name: Text {
      result.receipt.changed_views.has(name)
        == (result.receipt.lists_any_erased()
          and @views.has(name)
          and @views[name] != result.rebuilt.views[name])
    }
  }

  claim if fails refusal { @justifies(refusal, chosen) }

  (replacements, listed) = @find_replacements(chosen)
  var receipt = listed
  rebuilt = @rebuild(replacements)
  prove identical(with_replacements(@entries, replacements), @erased_log(chosen))
  @check_all_totals(rebuilt, proof_only(replacements))
  receipt.rebuilt_snapshots = rebuilt.snapshots.map(snapshot => snapshot.position)

  // A view that holds a NaN differs even from itself, so only compare those that were rebuilt.
  if not replacements.is_empty() { receipt.changed_views = changed_views(@views, rebuilt.views) }
  if receipt.held_events.first() is some(held) {
    receipt.held_snapshots = @snapshots_after(held.position)
  }

  proof rebuilt_snapshots_are_listed(self, replacements, rebuilt, receipt)
  Plan { replacements, rebuilt, receipt }
}

// Also returns a receipt that lists just the events.
fn History.find_replacements(self, chosen: Set<Event.Subject>) -> (Map<Size, Entry<Event>>, Receipt)
    fails Refusal {
  claim if succeeds { @is_erasure(chosen, result.0, result.1, @entries.size) }
  claim if succeeds {
    @lists_holds(result.1)
      and result.1.held_snapshots.is_empty()
      and result.1.changed_views.is_empty()
  }

  claim if succeeds { result.1.lists_any_erased() == (result.0.size > 0) }
  claim if succeeds { result.1.is_in_order() }
  claim if fails refusal { @justifies(refusal, chosen) }

  var replacements = Map<Size, Entry<Event>>(), receipt = Receipt {}
  var sweep = HoldSweep(@holds)
  for position, entry in @entries {
    invariant @is_erasure(chosen, replacements, receipt, position)
    invariant @lists_holds(receipt) and receipt.is_in_order()
    invariant receipt.lists_any_erased() == (replacements.size > 0)

    subjects = entry.subjects()
    if not subjects.any(subject => chosen.has(subject)) { continue }
    holds = sweep.names_on(position, subjects)
    if not holds.is_empty() {
      receipt.held_events.push(HeldEvent { position, holds })
      continue
    }

    replacement = entry.redacted(chosen) else fail Refusal.bad_stand_in(position)
    if replacement is :blank {
      receipt.blanked.push(position)
    } else {
      receipt.replaced.push(position)
    }

    replacements[position] = replacement
  }

  (replacements, receipt)
}

// Rebuilds all that comes after the first replacement, in one pass over the log.
fn History.rebuild(self, replacements: Map<Size, Entry<Event>>) -> Rebuilt<State> {
  proved require every position, _ in replacements { position < @entries.size }
  claim @is_rebuild(replacements, result)
  claim @rebuilds_just_what_follows(replacements, result)

  spec log = with_replacements(@entries, replacements)
  first = replacements.keys().min() else return Rebuilt { views: @views, snapshots: [] }

  prove identical(log[..first], @entries[..first])

  // The snapshots up to there hold nothing that's replaced.
  kept = @snapshots.partition_point(snapshot => snapshot.position <= first)
  var cursor = Snapshot { position: first, views: @views_at(first) }
  var snapshots = List<Snapshot<State>>()
  for index in kept..@snapshots.size {
    invariant snapshots.size == index - kept

    // Each snapshot so far has been rebuilt at its old position, from the log as it will be.
    invariant every at, snapshot in snapshots {
      snapshot.position == @snapshots[kept + at].position
        and is_replay(snapshot.views, @empty_views, log[..snapshot.position])
    }

    @replay(edit cursor, @snapshots[index].position, replacements)
    snapshots.push(cursor)
  }

  @replay(edit cursor, @entries.size, replacements)
  Rebuilt { views: cursor.views, snapshots }
}

fn History.check_all_totals(
  self,
  rebuilt: Rebuilt<State>,
  replacements: ProofOnly<Map<Size, Entry<Event>>>,
) fails Refusal {
  spec log = with_replacements(@entries, replacements)
  proved require @is_rebuild(replacements, rebuilt)
  claim succeeds == @keeps_all_totals(rebuilt)
  claim if fails refusal {
    refusal is :alters_totals(named) and @names_altered_totals(named, log)
  }

  kept = @snapshots.size - rebuilt.snapshots.size
  for index, snapshot in rebuilt.snapshots {
    // Each snapshot so far has kept its totals.
    invariant every done in 0..index {
      keeps_totals<Event, State>(@snapshots[kept + done].views, rebuilt.snapshots[done].views)
    }

    // So by the log, no total is altered before the place that's compared next.
    invariant every altered: AlteredTotal {
      if @would_alter(altered, log) {
        altered.position >= (@snapshots.get(kept + index)?.position else @entries.size)
      }
    }

    proof differences_are_alterations(
      self,
      log,
      @snapshots[kept + index].views,
      snapshot.views,
      snapshot.position,
    )
    check_totals<Event, State>(@snapshots[kept + index].views, snapshot.views, snapshot.position)
  }

  proof differences_are_alterations(self, log, @views, rebuilt.views, @entries.size)
  check_totals<Event, State>(@views, rebuilt.views, @entries.size)
}
