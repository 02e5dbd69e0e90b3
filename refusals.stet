// Why an erasure is refused. The terms for claims say when it may be, and what the refusal has to
// name. They go by the log alone, and read no view that the history keeps or rebuilds.

part of forget

pub type Refusal =
  // These are all that differ at the earliest snapshot where any does, or else at the end of the
  // log.
  | alters_totals(List<AlteredTotal>)
  // The stand-in for the event at this position names a chosen subject, or one that the event
  // didn't.
  | bad_stand_in(position: Size)

Refusal is Shown {
  fn text(self) -> Text {
    match self {
      :alters_totals(totals) =>
        "the erasure would alter {totals.map(total => "{total}").join(", and ")}"
      :bad_stand_in(position) => "the stand-in for event {position} isn't anonymous"
    }
  }
}

// Whether this is the right refusal for an erasure. A bad stand-in comes before any total.
pub spec fn History.justifies(self, refusal: Refusal, chosen: Set<Event.Subject>) -> Bool {
  match refusal {
    :bad_stand_in(position) => @has_bad_stand_in(position, chosen)
      and every earlier in 0..position { not @has_bad_stand_in(earlier, chosen) }
    :alters_totals(named) => (every position in 0..@entries.size {
      not @has_bad_stand_in(position, chosen)
    }) and @names_altered_totals(named, @erased_log(chosen))
  }
}

// Whether this is the right refusal for erasing just this subject.
pub spec fn History.refuses_alone(self, subject: Event.Subject, refusal: Refusal) -> Bool {
  any alone: Set<Event.Subject> { is_set_of([subject], alone) and @justifies(refusal, alone) }
}

// Whether erasing these subjects together is refused.
pub spec fn History.refuses(self, group: [Event.Subject]) -> Bool {
  any chosen: Set<Event.Subject>, refusal: Refusal {
    is_set_of(group, chosen) and @justifies(refusal, chosen)
  }
}

// Whether erasing everyone on the register together is refused.
pub spec fn History.refuses_register(self) -> Bool {
  any refusal: Refusal { @justifies(refusal, @register.subjects) }
}

// These terms can't call `Set.of`, since a proof doesn't know that it returns.
spec fn is_set_of<Subject: Key>(group: [Subject], chosen: Set<Subject>) -> Bool {
  every subject: Subject { chosen.has(subject) == group.has(subject) }
}

// Whether there's an event here that's about a chosen subject, and isn't held.
spec fn History.is_to_erase(self, position: Int, chosen: Set<Event.Subject>) -> Bool {
  @entries.get(position) is some(entry) and entry.involves(chosen) and not @is_held(position)
}

spec fn History.has_bad_stand_in(self, position: Int, chosen: Set<Event.Subject>) -> Bool {
  @is_to_erase(position, chosen)
    and @entries[position].offered(chosen) is some(offer)
    and not offer.is_anonymous(@entries[position], chosen)
}

// The log as it would be if the erasure went ahead.
pub spec fn History.erased_log(self, chosen: Set<Event.Subject>) -> [Entry<Event>] {
  range_list(0, @entries.size).map(position => {
    entry = @entries[position]
    if @is_to_erase(position, chosen) { entry.offered(chosen) else entry } else { entry }
  })
}

// Whether these are all the totals that another log would alter, at the earliest place where it
// would alter any.
spec fn History.names_altered_totals(self, named: [AlteredTotal], log: [Entry<Event>]) -> Bool {
  first = named.first() else return false
  every altered: AlteredTotal {
    named.has(altered) == (@would_alter(altered, log) and altered.position == first.position)
      and if @would_alter(altered, log) { altered.position >= first.position }
  }
}

// Whether another log would alter this total by just these figures, at a snapshot or at the end.
spec fn History.would_alter(self, altered: AlteredTotal, log: [Entry<Event>]) -> Bool {
  end = altered.position
  (end == @entries.size or @has_snapshot(end))
    and end <= min(@entries.size, log.size)
    and @empty_views.get(altered.view) is some(empty)
    and replayed(empty, @entries[..end]) is some(was)
    and replayed(empty, log[..end]) is some(now)
    and altered.is_change(was.protected_totals(), now.protected_totals())
}
