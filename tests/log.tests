import ./shop { ann, bob, cat, history_of }

test "events get the next position" {
  var history = history_of([])
  expect history.append(:opened) == 0
  expect history.append(:paid(ann, 500)) == 1
  expect history.entries == [:original(:opened), :original(:paid(ann, 500))]
}

test "an event is found by each subject that it concerns, and only once" {
  history = history_of([:opened, :paid(ann, 500), :introduced(ann, bob), :paid(bob, 70)])
  expect history.events_about([ann]) == [1, 2]
  expect history.events_about([bob, ann, bob]) == [1, 2, 3]
  expect history.events_about([cat]).is_empty() and history.events_about([]).is_empty()
}
