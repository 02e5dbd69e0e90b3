// A correction puts one event in place of another. Like an erasure, it's worked out in full before
// it's carried out, so nothing has to be undone when it's refused.

part of forget

// Like a receipt, this names no subject and quotes no event.
pub data Correction {
  rebuilt_snapshots: List<Size>,
  // The views that came out differently when they were rebuilt.
  changed_views: List<Text>,
}

// If several of these apply, the first is given.
pub type CorrectionRefusal =
  | outside_log(position: Int)
  | held(HeldEvent)
  // An erasure left no event at this position.
  | blanked(position: Size)
  // The corrected event names someone whom the one at this position doesn't.
  | adds_subject(position: Size)
  // These are compared and named as they are for an erasure.
  | alters_totals(List<AlteredTotal>)

CorrectionRefusal is Shown {
  fn text(self) -> Text {
    match self {
      :outside_log(position) => "position {position} is outside the log"
      :held(event) => "{event}"
      :blanked(position) => "event {position} was blanked"
      :adds_subject(position) => "the correction would add a subject to event {position}"
      :alters_totals(totals) =>
        "the correction would alter {totals.map(total => "{total}").join(", and ")}"
    }
  }
}

// Puts this event in place of the one at a position, and rebuilds the views and the snapshots after
// it. If it's refused, nothing changes.
pub fn History.correct(edit self, position: Int, take event: Event) -> Correction
    fails CorrectionRefusal {
  if position < 0 or position >= @entries.size { fail :outside_log(position) }

  var replacements = Map<Size, Entry<Event>>()
  replacements[position] = @corrected_entry(position, event)
  rebuilt = @rebuild(replacements)
  @check_all_totals(rebuilt, proof_only(replacements)) catch refusal {
    :alters_totals(totals) = refusal else never
    fail :alters_totals(totals)
  }

  correction = Correction {
    rebuilt_snapshots: @snapshots_after(position),
    changed_views: changed_views(@views, rebuilt.views),
  }

  @carry_out(replacements, rebuilt)
  correction
}

// Returns what the log is to hold at this position, if this event may go there.
fn History.corrected_entry(self, position: Size, take event: Event) -> Entry<Event>
    fails CorrectionRefusal {
  proved require position < @entries.size

  holds = @holds_on(position)
  if not holds.is_empty() { fail :held(HeldEvent { position, holds }) }

  entry = @entries[position]
  if entry is :blank { fail :blanked(position) }

  // An erasure remembers nobody, so anyone new may be someone who was erased.
  named_before = Set.of(entry.subjects())
  if event.subjects().any(subject => not named_before.has(subject)) { fail :adds_subject(position) }

  if entry is :stand_in(_) { :stand_in(event) } else { :original(event) }
}
