import forget { History, Receipt, View }
import ./shop { Event, ann, bob, cat, history_of }

test "views follow the log" {
  history = history_of([:signed_up(ann, "ann@mail"), :paid(ann, 500), :paid(bob, 70)])
  expect history.views["sales"] == :sales(570)
  expect history.views["emails"] == :emails(["ann@mail"])
}

test "views are rebuilt without the subject, and the receipt names those that changed" {
  var history =
    history_of([:signed_up(ann, "ann@mail"), :signed_up(bob, "bob@mail"), :paid(ann, 500)])
  expect history.erase([ann]).changed_views == ["emails"]
  expect history.views["emails"] == :emails(["bob@mail"])
  expect history.views["sales"] == :sales(500)
}

test "a preview leaves the views alone" {
  history = history_of([:signed_up(ann, "ann@mail"), :introduced(ann, bob)])
  expect history.preview([ann]).changed_views == ["emails", "introducers"]
  expect history.views["emails"] == :emails(["ann@mail"])
}

// Until there's a voucher, the mean is a NaN, so this view isn't equal to itself.
data Vouchers { cents: Int = 0, count: Int = 0, mean: F64 = 0.0 / 0.0 }

Vouchers is View<Event> {
  fn apply(edit self, event: Event) {
    :voucher(_, cents) = event else return
    @cents += cents
    @count += 1
    @mean = F64(@cents) / F64(@count)
  }

  fn protected_totals(self) -> Map<Text, Int> { Map() }
}

test "an erasure that changes no event lists no view, even one that holds a NaN" {
  var history = History<Event, Vouchers>.new(Map.of_pairs([("vouchers", Vouchers {})]))
  history.append(:paid(ann, 500))
  history.hold_subject("lawsuit", ann)
  expect history.erase([bob]) == Receipt {}
  expect history.erase([ann]).changed_views.is_empty()
}

// The friends who were introduced by someone known, in the order that they first were.
data Friends { people: Set<Int> = Set() }

Friends is View<Event> {
  fn apply(edit self, event: Event) {
    if event is :introduced(some(_), some(friend)) { @people.add(friend) }
  }

  fn protected_totals(self) -> Map<Text, Int> { Map() }
}

test "a view is rebuilt even if `==` can't see the change, though it isn't listed" {
  var history = History<Event, Friends>.new(Map.of_pairs([("friends", Friends {})]))
  history.append(:introduced(ann, cat))
  history.append(:introduced(cat, bob))
  history.append(:introduced(bob, cat))
  expect history.views["friends"].people.keys() == [cat, bob]
  expect history.erase([ann]).changed_views.is_empty()
  expect history.views["friends"].people.keys() == [bob, cat]
}
