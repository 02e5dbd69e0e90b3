// Views are whatever a program derives from its events, such as a ledger or a mailing list.

part of forget

// A history's views all have one type, so a program with several kinds declares a variant.
pub trait View<Event>: Owned + Copy + Equal {
  // Brings the view up to date with the next event. It's given stand-ins too, but never a blank.
  apply(edit self, event: Event) uses nothing

  // The totals that no erasure may alter, by name. One that's left out counts as 0.
  protected_totals(self) -> Map<Text, Int> uses nothing
}

fn advance<Event: Erasable, State: View<Event>>(edit views: Map<Text, State>, entry: Entry<Event>) {
  event = entry.event() else return
  for _, edit view in views { view.apply(event) }
}

// The names of the views that differ between two versions.
fn changed_views<State: Equal>(before: Map<Text, State>, after: Map<Text, State>) -> List<Text> {
  before.keys().filter(name => before[name] != after[name])
}
