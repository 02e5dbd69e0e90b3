// Steps in the proofs about an erasure.

part of forget

// Comparing the kept and the rebuilt views finds just what replaying the two logs would.
proof fn differences_are_alterations<Event: Erasable, State: View<Event>>(
  history: History<Event, State>,
  log: [Entry<Event>],
  before: Map<Text, State>,
  after: Map<Text, State>,
  position: Size,
) {
  require position <= history.entries.size and log.size == history.entries.size
  require position == history.entries.size or history.has_snapshot(position)
  require is_replay(before, history.empty_views, history.entries[..position])
  require is_replay(after, history.empty_views, log[..position])
  claim every altered: AlteredTotal {
    if altered.position == position {
      history.would_alter(altered, log) == is_difference<Event, State>(altered, before, after)
    }
  }
}

// The rebuilt snapshots have the positions of the old ones that come after a replacement.
proof fn rebuilt_snapshots_are_listed<Event: Erasable, State: View<Event>>(
  history: History<Event, State>,
  replacements: Map<Size, Entry<Event>>,
  rebuilt: Rebuilt<State>,
  receipt: Receipt,
) {
  require history.is_rebuild(replacements, rebuilt)
  require history.rebuilds_just_what_follows(replacements, rebuilt)
  require receipt.rebuilt_snapshots == rebuilt.snapshots.map(snapshot => snapshot.position)
  require every at: Size {
    replacements.has(at) == (receipt.blanked.has(at) or receipt.replaced.has(at))
  }

  claim history.lists_rebuilt_snapshots(receipt)
}

// An event that settling changed has lost the subject of a request that was open.
proof fn changes_are_for_open_requests<Event: Erasable, State: View<Event>>(
  after: History<Event, State>,
  before: History<Event, State>,
) {
  spec open = before.register.requests.filter(request => before.involves(request.subject))

  require after.follows_by_erasures(before)

  claim every position, entry in before.entries {
    identical(after.entries[position], entry) or any request in open {
      before.names_at(position, request.subject) and not after.names_at(position, request.subject)
    }
  }

  prove every subject: Event.Subject, position: Size {
    if before.register.subjects.has(subject) and before.names_at(position, subject) {
      any request in open { request.subject == subject }
    }
  }
}

// The least position in the reports is that of the first event that settling changed.
proof fn first_erased_is_first_change<Event: Erasable, State: View<Event>>(
  after: History<Event, State>,
  before: History<Event, State>,
  reports: [RequestReport],
  first_erased: Size?,
) {
  spec open = before.register.requests.filter(request => before.involves(request.subject))

  require after.follows_by_erasures(before) and reports.size == open.size
  require every index, request in open { after.is_true_report(reports[index], request, before) }
  require first_erased == reports.filter_map(report => report.erased.first()).min()

  claim if first_erased is some(first) {
    first < after.entries.size and not identical(after.entries[first], before.entries[first])
  }

  claim every position, entry in before.entries {
    identical(after.entries[position], entry) or (first_erased is some(first) and first <= position)
  }

  changes_are_for_open_requests(after, before)
}
