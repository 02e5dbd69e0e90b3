import ./shop { history_of }

test "views follow the log" {
  history = history_of([:joined(:ann, "ann@mail"), :paid(:ann, 500), :paid(:bob, 70)])
  expect history.views["sales"] == :sales(570)
  expect history.views["emails"] == :emails(["ann@mail"])
}

test "views are rebuilt without the subject, and the receipt names those that changed" {
  var history = history_of([:joined(:ann, "ann@mail"), :joined(:bob, "bob@mail"), :paid(:ann, 500)])
  expect history.erase([:ann]).changed_views == ["emails"]
  expect history.views["emails"] == :emails(["bob@mail"])
  expect history.views["sales"] == :sales(500)
}

test "a preview leaves the views alone" {
  history = history_of([:joined(:ann, "ann@mail"), :referred(:ann, :bob)])
  expect history.preview([:ann]).changed_views == ["emails", "referrers"]
  expect history.views["emails"] == :emails(["ann@mail"])
}
