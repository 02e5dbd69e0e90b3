// An erasure is first worked out in full, without touching the history, and only then carried out.
// So nothing has to be undone when one is refused.

part of forget

type Plan<Event: Erasable, State: View<Event>> {
  replacements: Map<Size, Entry<Event>>,
  views: Map<Text, State>,
  receipt: Receipt,
}

// Erases all of these subjects, or changes nothing and says why.
pub fn History.erase(edit self, subjects: [Event.Subject]) -> Receipt fails Refusal {
  Plan { replacements, views, receipt } = @plan(Set.of(subjects))
  for position, entry in take replacements { @entries[position] = entry }
  @views = views
  receipt
}

// Returns the receipt or the refusal that `erase` would, without erasing anything.
pub fn History.preview(self, subjects: [Event.Subject]) -> Receipt fails Refusal {
  @plan(Set.of(subjects)).receipt
}

fn History.plan(self, chosen: Set<Event.Subject>) -> Plan<Event, State> fails Refusal {
  var replacements = Map<Size, Entry<Event>>(), receipt = Receipt {}
  for position, entry in @entries {
    if not entry.concerns_any(chosen) { continue }
    replacement = entry.redacted(chosen) else fail Refusal.bad_stand_in(position)
    if replacement is :blank {
      receipt.blanked.push(position)
    } else {
      receipt.replaced.push(position)
    }

    replacements[position] = replacement
  }

  var views = copy @empty_views
  for position, entry in @entries { advance(edit views, replacements.get(position) else entry) }
  receipt.changed_views = changed_views(@views, views)
  Plan { replacements, views, receipt }
}
