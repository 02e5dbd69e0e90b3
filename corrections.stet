// A correction puts one event in place of another. Like an erasure, it's worked out in full before
// it's carried out, so nothing has to be undone when it's refused.

part of forget

// Like a receipt, this names no subject and quotes no event.
pub data Correction {
  rebuilt_snapshots: List<Size>,
  // The views that came out differently when they were rebuilt.
  changed_views: List<Text>,
}

// If several of these apply, the first is given.
pub type CorrectionRefusal =
  | outside_log(position: Int)
  | held(HeldEvent)
  // An erasure left no event at this position.
  | blanked(position: Size)
  // The corrected event names someone whom the one at this position doesn't.
  | adds_subject(position: Size)
  // These are compared and named as they are for an erasure.
  | alters_totals(List<AlteredTotal>)

CorrectionRefusal is Shown {
  fn text(self) -> Text {
    match self {
      :outside_log(position) => "position {position} is outside the log"
      :held(event) => "{event}"
      :blanked(position) => "event {position} was blanked"
      :adds_subject(position) => "the correction would add a subject to event {position}"
      :alters_totals(totals) =>
        "the correction would alter {totals.map(total => "{total}").join(", and ")}"
    }
  }
}

// Puts this event in place of the one at a position, and rebuilds the views and the snapshots after
// it. If it's refused, nothing changes.
pub fn History.correct(edit self, position: Int, take event: Event) -> Correction
    fails CorrectionRefusal {
  spec before = old self

  // A refusal changes nothing, and gives the first reason that's true.
  claim if fails { identical(self, before) }
  claim if fails refusal { before.refuses_correction(refusal, position, old event) }
  claim if succeeds { before.can_replace(position, old event) }

  // The corrected event takes the mistake's place. No event moves, and no other changes.
  claim if succeeds {
    identical(@entries, before.corrected_log(position, old event))
  }

  claim if succeeds {
    @entries[position].event() is some(stored) and identical(stored, old event)
  }

  claim @entries.size == before.entries.size
  claim every other, was in before.entries { other == position or identical(@entries[other], was) }

  // No protected total changes, at the end of the log or in any snapshot, and no snapshot is lost.
  claim @has_totals_of(before)

  // The report lists just the snapshots after the event, and just the views that changed.
  claim if succeeds {
    is_increasing(result.rebuilt_snapshots) and every end: Size {
      result.rebuilt_snapshots.has(end) == (@has_snapshot(end) and end > position)
    }
  }

  claim if succeeds {
    every name: Text {
      result.changed_views.has(name) == (@views.has(name) and before.views[name] != @views[name])
    }
  }

  if position < 0 or position >= @entries.size { fail :outside_log(position) }

  var replacements = Map<Size, Entry<Event>>()
  replacements[position] = @corrected_entry(position, event)
  rebuilt = @rebuild(replacements)
  prove identical(with_replacements(@entries, replacements), @corrected_log(position, old event))
  @check_all_totals(rebuilt, proof_only(replacements)) catch refusal {
    :alters_totals(totals) = refusal else never
    fail :alters_totals(totals)
  }

  correction = Correction {
    rebuilt_snapshots: @snapshots_after(position),
    changed_views: changed_views(@views, rebuilt.views),
  }

  @carry_out(replacements, rebuilt)
  correction
}

// Returns what the log is to hold at this position, if this event may go there.
fn History.corrected_entry(self, position: Size, take event: Event) -> Entry<Event>
    fails CorrectionRefusal {
  proved require position < @entries.size

  holds = @holds_on(position)
  if not holds.is_empty() { fail :held(HeldEvent { position, holds }) }

  entry = @entries[position]
  if entry is :blank { fail :blanked(position) }

  // An erasure remembers nobody, so anyone new may be someone who was erased.
  named_before = Set.of(entry.subjects())
  if event.subjects().any(subject => not named_before.has(subject)) { fail :adds_subject(position) }

  if entry is :stand_in(_) { :stand_in(event) } else { :original(event) }
}

// Whether this is the right refusal for a correction. It goes by the log and the holds alone.
pub spec fn History.refuses_correction(
  self,
  refusal: CorrectionRefusal,
  position: Int,
  event: Event,
) -> Bool {
  entry = @entries.get(position) else return refusal is :outside_log(at) and at == position
  match refusal {
    :outside_log(_) => false
    :held(held) => held.position == position
      and @is_held(position)
      and every name: Text { held.holds.has(name) == @is_held_by(name, position) }
    :blanked(at) => at == position and not @is_held(position) and entry is :blank
    :adds_subject(at) => at == position
      and not @is_held(position)
      and entry is not :blank
      and any subject in event.subjects() { not entry.subjects().has(subject) }
    :alters_totals(named) => @can_replace(position, event)
      and @names_altered_totals(named, @corrected_log(position, event))
  }
}

// Whether there's an event here that isn't held, and that names everyone whom this one does.
pub spec fn History.can_replace(self, position: Int, event: Event) -> Bool {
  @entries.get(position) is some(entry)
    and entry is not :blank
    and not @is_held(position)
    and every subject in event.subjects() { entry.subjects().has(subject) }
}

// The log as it would be if the correction went ahead.
pub spec fn History.corrected_log(self, position: Int, event: Event) -> [Entry<Event>] {
  range_list(0, @entries.size).map(at => match @entries[at] {
    :original(_) if at == position => Entry<Event>.original(event)
    :stand_in(_) if at == position => Entry<Event>.stand_in(event)
    else => @entries[at]
  })
}
