// Compares the protected totals from before and after a rebuild.

part of forget

// A protected total that an erasure would have altered, after the first `position` events.
pub data AlteredTotal { view: Text, total: Text, position: Size, before: Int, after: Int }

AlteredTotal is Shown {
  fn text(self) -> Text {
    "{@total} in {@view} from {@before} to {@after} at position {@position}"
  }
}

// Fails with every total that differs between two versions of the views at one position.
fn check_totals<Event, State: View<Event>>(
  before: Map<Text, State>,
  after: Map<Text, State>,
  position: Size,
) fails Refusal {
  var altered = List<AlteredTotal>()
  for view, state in before {
    old_totals = state.protected_totals()
    new_totals = after[view].protected_totals()
    for total in Set.of(old_totals.keys() + new_totals.keys()) {
      (was, now) = (amount(old_totals, total), amount(new_totals, total))
      if was != now {
        altered.push(AlteredTotal { view, total, position, before: was, after: now })
      }
    }
  }

  if not altered.is_empty() { fail :alters_totals(altered) }
}

// A total that isn't listed has had nothing added to it. So a balance of 0 may vanish with its
// owner.
fn amount(totals: Map<Text, Int>, name: Str) -> Int { totals.get(name) else 0 }
