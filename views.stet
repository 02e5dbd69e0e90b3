// Views are whatever a program derives from its events, such as a ledger or a mailing list.

part of forget

// A history's views all have one type, so a program with several kinds declares a variant.
pub trait View<Event>: Owned + Copy + Equal {
  // Brings the view up to date with the next event. It's given stand-ins too, but never a blank.
  apply(edit self, event: Event) uses nothing

  // The totals that no erasure or correction may alter, by name. One that's left out counts as 0.
  protected_totals(self) -> Map<Text, Int> uses nothing
}

fn advance<Event: Erasable, State: View<Event>>(edit views: Map<Text, State>, entry: Entry<Event>) {
  claim is_advance(old views, entry, views)

  event = entry.event() else return
  for _, edit view in views { view.apply(event) }
}

// The names of the views that differ between two versions.
fn changed_views<State: Equal>(before: Map<Text, State>, after: Map<Text, State>) -> List<Text> {
  proved require every name, _ in before { after.has(name) }

  before.keys().filter(name => before[name] != after[name])
}

// Whether these views are just what the empty ones become after these entries.
spec fn is_replay<Event: Erasable, State: View<Event>>(
  views: Map<Text, State>,
  empty_views: Map<Text, State>,
  entries: [Entry<Event>],
) -> Bool {
  every name: Text {
    views.has(name) == empty_views.has(name)
      and if empty_views.get(name) is some(empty) {
        identical(some(views[name]), replayed(empty, entries))
      }
  }
}

spec fn replayed<Event: Erasable, State: View<Event>>(
  start: State,
  entries: [Entry<Event>],
) -> State? {
  last = entries.last() else return start
  view = replayed(start, entries[..entries.size - 1]) else return none
  advanced(view, last)
}

// Only claims call this. To a proof, its result is none if the program's `apply` panics, as it
// might by overflowing.
fn advanced<Event: Erasable, State: View<Event>>(start: State, entry: Entry<Event>) -> State? {
  var view = copy start
  if entry.event() is some(event) { view.apply(event) }
  view
}
