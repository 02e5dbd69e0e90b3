// This isn't a .tests file, so that the scripts in test/ can import it too.
import forget { View }

// The view type for a history that has no views.
pub data Unused<Event> {}

pub Unused<Event> is View<Event> {
  fn apply(edit self, _event: Event) {}
  fn protected_totals(self) -> Map<Text, Int> { Map() }
}
