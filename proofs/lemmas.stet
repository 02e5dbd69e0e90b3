// Steps in the proofs about erasing and settling.

part of forget

// Comparing the kept and the rebuilt views finds just what replaying the two logs would.
proof fn differences_are_alterations<Event: Erasable, State: View<Event>>(
  history: History<Event, State>,
  log: [Entry<Event>],
  before: Map<Text, State>,
  after: Map<Text, State>,
  position: Size,
) {
  require position <= history.entries.size and log.size == history.entries.size
  require position == history.entries.size or history.has_snapshot(position)
  require is_replay(before, history.empty_views, history.entries[..position])
  require is_replay(after, history.empty_views, log[..position])
  claim every altered: AlteredTotal {
    if altered.position == position {
      history.would_alter(altered, log) == is_difference<Event, State>(altered, before, after)
    }
  }
}

// The rebuilt snapshots have the positions of the old ones that come after a replacement.
proof fn rebuilt_snapshots_are_listed<Event: Erasable, State: View<Event>>(
  history: History<Event, State>,
  replacements: Map<Size, Entry<Event>>,
  rebuilt: Rebuilt<State>,
  receipt: Receipt,
) {
  require history.is_rebuild(replacements, rebuilt)
  require history.rebuilds_just_what_follows(replacements, rebuilt)
  require receipt.rebuilt_snapshots == rebuilt.snapshots.map(snapshot => snapshot.position)
  require every at: Size {
    replacements.has(at) == (receipt.blanked.has(at) or receipt.replaced.has(at))
  }

  claim history.lists_rebuilt_snapshots(receipt)
}

// An event that settling changed has lost the subject of a request that was open.
proof fn changes_are_for_open_requests<Event: Erasable, State: View<Event>>(
  after: History<Event, State>,
  before: History<Event, State>,
) {
  spec open = before.register.requests.filter(request => before.involves(request.subject))

  require after.follows_by_erasures(before)

  claim every position, entry in before.entries {
    identical(after.entries[position], entry) or any request in open {
      before.names_at(position, request.subject) and not after.names_at(position, request.subject)
    }
  }

  prove every subject: Event.Subject, position: Size {
    if before.register.subjects.has(subject) and before.names_at(position, subject) {
      any request in open { request.subject == subject }
    }
  }
}

// The least position in the reports is that of the first event that settling changed.
proof fn first_erased_is_first_change<Event: Erasable, State: View<Event>>(
  after: History<Event, State>,
  before: History<Event, State>,
  reports: [RequestReport],
  first_erased: Size?,
) {
  spec open = before.register.requests.filter(request => before.involves(request.subject))

  require after.follows_by_erasures(before) and reports.size == open.size
  require every index, request in open { after.is_true_report(reports[index], request, before) }
  require first_erased == reports.filter_map(report => report.erased.first()).min()

  claim if first_erased is some(first) {
    first < after.entries.size and not identical(after.entries[first], before.entries[first])
  }

  claim every position, entry in before.entries {
    identical(after.entries[position], entry) or (first_erased is some(first) and first <= position)
  }

  changes_are_for_open_requests(after, before)
}

// Two runs of erasures make one, and whoever the first cleared stays cleared.
proof fn erasures_add_up<Event: Erasable, State: View<Event>>(
  after: History<Event, State>,
  between: History<Event, State>,
  before: History<Event, State>,
) {
  require between.follows_by_erasures(before) and between.has_totals_of(before)
  require after.follows_by_erasures(between) and after.has_totals_of(between)
  claim after.follows_by_erasures(before) and after.has_totals_of(before)
  claim every subject: Event.Subject {
    if between.is_cleared(subject) { after.is_cleared(subject) }
  }
}

// Erasing changes no held event, and puts no other under a hold.
proof fn holds_are_still_listed<Event: Erasable, State: View<Event>>(
  after: History<Event, State>,
  before: History<Event, State>,
  holds: Map<Size, List<Text>>,
) {
  require after.follows_by_erasures(before)
  require before.lists_holds_on_requests(holds, before.entries.size)
  claim after.lists_holds_on_requests(holds, after.entries.size)
}

// Erasing those who are waiting is the same as erasing everyone on the register.
proof fn cleared_subjects_are_ignored<Event: Erasable, State: View<Event>>(
  history: History<Event, State>,
  waiting: [Event.Subject],
) {
  spec everyone = history.register.subjects

  require history.lists_waiting(waiting)

  claim if waiting.is_empty() { identical(history.erased_log(everyone), history.entries) }
  claim if history.refuses(waiting) { history.refuses_register() }
  claim every chosen: Set<Event.Subject> {
    if is_set_of(waiting, chosen) {
      identical(history.erased_log(chosen), history.erased_log(everyone))
    }
  }

  prove every chosen: Set<Event.Subject> {
    if is_set_of(waiting, chosen) {
      identical(history.erased_log(chosen), history.erased_log(everyone))
        and every position in 0..history.entries.size {
          history.has_bad_stand_in(position, chosen) == history.has_bad_stand_in(position, everyone)
        }
    }
  } by {
    erasures_agree(history, chosen, everyone)
  }
}

// It makes no difference whether a subject is chosen, if all their events are held.
proof fn erasures_agree<Event: Erasable, State: View<Event>>(
  history: History<Event, State>,
  one: Set<Event.Subject>,
  other: Set<Event.Subject>,
) {
  require every subject: Event.Subject {
    history.is_cleared(subject) or one.has(subject) == other.has(subject)
  }

  claim identical(history.erased_log(one), history.erased_log(other))
  claim every position in 0..history.entries.size {
    history.has_bad_stand_in(position, one) == history.has_bad_stand_in(position, other)
  }

  prove every position, entry in history.entries {
    if not history.is_held(position) and entry.event() is some(event) {
      identical(
        offered_for(event, event.subjects(), one),
        offered_for(event, event.subjects(), other),
      )
    }
  } by {
    if not history.is_held(position) and entry.event() is some(whole) {
      offers_agree(whole, whole.subjects(), one, other)
    }
  }
}

// What's offered for an event depends only on which of its own subjects are chosen.
proof fn offers_agree<Event: Erasable>(
  event: Event,
  subjects: [Event.Subject],
  one: Set<Event.Subject>,
  other: Set<Event.Subject>,
) {
  require every subject in subjects { one.has(subject) == other.has(subject) }
  claim identical(offered_for(event, subjects, one), offered_for(event, subjects, other))

  if subjects.first() is some(subject) {
    offers_agree(event, subjects[1..], one, other)
    if answer_about(event, subject) is some(:stand_in(next)) {
      offers_agree(next, subjects[1..], one, other)
    }
  }
}

// Each round that clears someone leaves fewer to wait, so the rounds come to an end.
proof fn fewer_are_waiting<Event: Erasable, State: View<Event>>(
  after: History<Event, State>,
  before: History<Event, State>,
) {
  require identical(after.register, before.register)
  require every subject: Event.Subject {
    if before.is_cleared(subject) { after.is_cleared(subject) }
  }

  require any subject in before.register.subjects {
    after.is_cleared(subject) and not before.is_cleared(subject)
  }

  claim after.waiting_count() < before.waiting_count()
}

// An erasure that went through had no true refusal, in whatever order its subjects are listed.
proof fn erased_group_is_not_refused<Event: Erasable, State: View<Event>>(
  after: History<Event, State>,
  before: History<Event, State>,
  group: [Event.Subject],
  chosen: Set<Event.Subject>,
) {
  require is_set_of(group, chosen) and identical(after.empty_views, before.empty_views)
  require identical(after.entries, before.erased_log(chosen)) and after.has_totals_of(before)
  require every position in 0..before.entries.size { not before.has_bad_stand_in(position, chosen) }
  claim not before.refuses(group)

  prove every altered: AlteredTotal { not before.would_alter(altered, after.entries) }
  prove every other: Set<Event.Subject> {
    if is_set_of(group, other) {
      identical(before.erased_log(other), after.entries)
        and every position in 0..before.entries.size {
          not before.has_bad_stand_in(position, other)
        }
    }
  } by {
    erasures_agree(before, other, chosen)
  }
}

proof fn backlog_can_be_retried<Event: Erasable, State: View<Event>>(
  history: History<Event, State>,
  backlog: Backlog<Event.Subject>,
) {
  require history.has_backlog(backlog)
  claim history.can_retry(backlog.events)
}

proof fn backlog_shows_who_waits<Event: Erasable, State: View<Event>>(
  history: History<Event, State>,
  backlog: Backlog<Event.Subject>,
) {
  require history.has_backlog(backlog)
  claim every subject, _ in backlog.events { history.register.subjects.has(subject) }
  claim every subject in history.register.subjects {
    backlog.has_unheld_event(subject) == not history.is_cleared(subject)
  }
}
