import forget { History, Receipt, View }
import ./helpers { Person }
import ./shop { Event, history_of }

test "views follow the log" {
  history = history_of([:joined(:ann, "ann@mail"), :paid(:ann, 500), :paid(:bob, 70)])
  expect history.views["sales"] == :sales(570)
  expect history.views["emails"] == :emails(["ann@mail"])
}

test "views are rebuilt without the subject, and the receipt names those that changed" {
  var history = history_of([:joined(:ann, "ann@mail"), :joined(:bob, "bob@mail"), :paid(:ann, 500)])
  expect history.erase([:ann]).changed_views == ["emails"]
  expect history.views["emails"] == :emails(["bob@mail"])
  expect history.views["sales"] == :sales(500)
}

test "a preview leaves the views alone" {
  history = history_of([:joined(:ann, "ann@mail"), :referred(:ann, :bob)])
  expect history.preview([:ann]).changed_views == ["emails", "referrers"]
  expect history.views["emails"] == :emails(["ann@mail"])
}

// Until there's a tip, the mean is a NaN, so this view isn't equal to itself.
data Tips { cents: Int = 0, count: Int = 0, mean: F64 = 0.0 / 0.0 }

Tips is View<Event> {
  fn apply(edit self, event: Event) {
    :tipped(_, cents) = event else return
    @cents += cents
    @count += 1
    @mean = F64(@cents) / F64(@count)
  }

  fn protected_totals(self) -> Map<Text, Int> { Map() }
}

test "an erasure that changes no event lists no view, even one that holds a NaN" {
  var history = History<Event, Tips>.new(Map.of_pairs([("tips", Tips {})]))
  history.append(:paid(:ann, 500))
  history.hold_subject("lawsuit", :ann)
  expect history.erase([:bob]) == Receipt {}
  expect history.erase([:ann]).changed_views.is_empty()
}

// The friends who were referred by someone known, in the order that they first were.
data Friends { people: Set<Person> = Set() }

Friends is View<Event> {
  fn apply(edit self, event: Event) {
    if event is :referred(some(_), some(friend)) { @people.add(friend) }
  }

  fn protected_totals(self) -> Map<Text, Int> { Map() }
}

test "a view is rebuilt even if `==` can't see the change, though it isn't listed" {
  var history = History<Event, Friends>.new(Map.of_pairs([("friends", Friends {})]))
  history.append(:referred(:ann, :cat))
  history.append(:referred(:cat, :bob))
  history.append(:referred(:bob, :cat))
  expect history.views["friends"].people.keys() == [:cat, :bob]
  expect history.erase([:ann]).changed_views.is_empty()
  expect history.views["friends"].people.keys() == [:bob, :cat]
}
