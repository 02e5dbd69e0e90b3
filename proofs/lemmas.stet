// Ties the comparison of kept and rebuilt views to what replaying the two logs would give.

part of forget

proof fn differences_are_alterations<Event: Erasable, State: View<Event>>(
  history: History<Event, State>,
  log: [Entry<Event>],
  before: Map<Text, State>,
  after: Map<Text, State>,
  position: Size,
) {
  require position <= history.entries.size and log.size == history.entries.size
  require position == history.entries.size
    or any snapshot in history.snapshots { snapshot.position == position }
  require is_replay(before, history.empty_views, history.entries[..position])
  require is_replay(after, history.empty_views, log[..position])
  claim every altered: AlteredTotal {
    if altered.position == position {
      history.would_alter(altered, log) == is_difference<Event, State>(altered, before, after)
    }
  }
}
