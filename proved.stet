// Rules that span several calls. Nothing calls these functions, which are only here to be proved.

import ./forget { Erasable, History, SnapshotPastEnd, View }

// A history that was saved can always be restored, into any views, and loses no event, hold or
// snapshot.
pub fn save_and_restore<Event: Erasable, State: View<Event>>(
  history: History<Event, State>,
  take empty_views: Map<Text, State>,
) -> History<Event, State> fails SnapshotPastEnd {
  claim succeeds
    and identical(result.entries, history.entries)
    and identical(result.holds, history.holds)
  claim succeeds and every position: Size {
    result.is_held(position) == history.is_held(position)
      and result.has_snapshot(position) == history.has_snapshot(position)
  }

  History.restore(empty_views, history.to_saved())
}
