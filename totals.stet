// Compares the protected totals from before and after a rebuild.

part of forget

// A protected total that an erasure or a correction would have altered, after the first `position`
// events.
pub data AlteredTotal { view: Text, total: Text, position: Size, before: Int, after: Int }

AlteredTotal is Shown {
  fn text(self) -> Text {
    "{@total} in {@view} from {@before} to {@after} at position {@position}"
  }
}

// Whether each protected total is as it was, at the end of the log and in each snapshot.
pub spec fn History.has_totals_of(self, before: History<Event, State>) -> Bool {
  keeps_totals<Event, State>(before.views, @views)
    and @snapshots.size == before.snapshots.size
    and every index, was in before.snapshots {
      @snapshots[index].position == was.position
        and keeps_totals<Event, State>(was.views, @snapshots[index].views)
    }
}

// Whether each protected total of each view is the same in both versions.
pub spec fn keeps_totals<Event, State: View<Event>>(
  before: Map<Text, State>,
  after: Map<Text, State>,
) -> Bool {
  every view, was in before {
    after.get(view) is some(now) and are_same_totals(was.protected_totals(), now.protected_totals())
  }
}

// Fails with every total that differs between two versions of the views at one position.
fn check_totals<Event, State: View<Event>>(
  before: Map<Text, State>,
  after: Map<Text, State>,
  position: Size,
) fails Refusal {
  proved require every view, _ in before { after.has(view) }
  claim succeeds == keeps_totals<Event, State>(before, after)
  claim if fails refusal {
    refusal is :alters_totals(named)
      and names_differences<Event, State>(named, before, after, position)
  }

  var altered = List<AlteredTotal>()
  for view, state in before {
    invariant altered.is_empty() == every name, was in before {
      _rest.has(name)
        or (after.get(name) is some(now)
          and are_same_totals(was.protected_totals(), now.protected_totals()))
    }

    invariant every item: AlteredTotal {
      altered.has(item)
        == (item.position == position
          and is_difference<Event, State>(item, before, after)
          and not _rest.has(item.view))
    }

    old_totals = state.protected_totals()
    new_totals = after[view].protected_totals()
    altered.append(altered_in_view(view, position, old_totals, new_totals))
  }

  if not altered.is_empty() { fail :alters_totals(altered) }
}

fn altered_in_view(
  view: Str,
  position: Size,
  before: Map<Text, Int>,
  after: Map<Text, Int>,
) -> List<AlteredTotal> {
  claim result.is_empty() == are_same_totals(before, after)
  claim every altered: AlteredTotal {
    result.has(altered)
      == (altered.view == view
        and altered.position == position
        and altered.is_change(before, after))
  }

  altered_names(before, after).map(total => {
    (was, now) = (amount(before, total), amount(after, total))
    AlteredTotal { view, total, position, before: was, after: now }
  })
}

fn altered_names(before: Map<Text, Int>, after: Map<Text, Int>) -> List<Text> {
  claim every name: Text {
    result.has(name) == ((before.get(name) else 0) != (after.get(name) else 0))
  }

  claim result.is_empty() == are_same_totals(before, after)

  names = before.keys() + after.keys().filter(name => not before.has(name))
  names.filter(name => amount(before, name) != amount(after, name))
}

// A total that isn't listed has had nothing added to it. So a balance of 0 may vanish with its
// owner.
fn amount(totals: Map<Text, Int>, name: Str) -> Int { totals.get(name) else 0 }

pub spec fn are_same_totals(before: Map<Text, Int>, after: Map<Text, Int>) -> Bool {
  every name: Text { (before.get(name) else 0) == (after.get(name) else 0) }
}

// Whether this total differs between two versions of a view's totals, by just these figures.
spec fn AlteredTotal.is_change(self, before: Map<Text, Int>, after: Map<Text, Int>) -> Bool {
  @before != @after
    and @before == (before.get(@total) else 0)
    and @after == (after.get(@total) else 0)
}
