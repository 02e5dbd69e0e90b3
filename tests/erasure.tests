import forget { Erasable, History, Receipt, Redaction }
import ./shop { ann, bob, cat, history_of }
import ./unused { Unused }

test "a subject's events are blanked or replaced, and the others stay where they are" {
  var history = history_of([:signed_up(ann, "ann@mail"), :paid(bob, 70), :paid(ann, 500), :opened])
  receipt = history.erase([ann])
  expect receipt.blanked == [0] and receipt.replaced == [2]
  expect history.entries
    == [:blank, :original(:paid(bob, 70)), :stand_in(:paid(none, 500)), :original(:opened)]

  expect history.append(:opened) == 4
}

test "a shared event keeps its other subject until they're erased too" {
  var history = history_of([:introduced(ann, bob)])
  _ = history.erase([ann])
  expect history.entries == [:stand_in(:introduced(none, bob))]
  _ = history.erase([bob])
  expect history.entries == [:stand_in(:introduced(none, none))]
}

test "several subjects are erased at once" {
  var history = history_of([:introduced(ann, bob), :introduced(ann, ann), :introduced(cat, bob)])
  expect history.erase([bob, ann, bob]).replaced == [0, 1, 2]
  expect history.events_about([ann, bob]).is_empty() and history.events_about([cat]) == [2]
}

test "erasing nobody, a stranger or someone who is already gone does nothing" {
  var history = history_of([:paid(ann, 500), :paid(bob, 70)])
  _ = history.erase([ann])
  before = copy history
  expect history.erase([]) == Receipt {}
  expect history.erase([cat]) == Receipt {}
  expect history.erase([ann]) == Receipt {}
  expect history.entries == before.entries
}

test "a preview gives the receipt and erases nothing" {
  var history = history_of([:signed_up(ann, "ann@mail"), :paid(ann, 500)])
  preview = history.preview([ann])
  expect history.events_about([ann]) == [0, 1]
  expect history.erase([ann]) == preview
}

// An event whose stand-in names whoever the test wants.
data Letter { names: List<Text>, stand_in_names: List<Text> }

Letter is Erasable {
  Subject = Text

  fn subjects(self) -> List<Text> { @names }
  fn without(self, _subject: Text) -> Redaction<Letter> {
    :stand_in(Letter { ..self, names: @stand_in_names })
  }
}

test "a stand-in that keeps the subject, or names someone new, is refused" {
  var history = History<Letter, Unused<Letter>>.new(Map())
  history.append(Letter { names: ["ann"], stand_in_names: [] })
  history.append(Letter { names: ["ann", "bob"], stand_in_names: ["bob", each("ann", "cat")] })
  before = copy history
  expect history.erase(["ann"]) fails :bad_stand_in(1)
  expect history.entries == before.entries
}

test "a stand-in can't bring back someone who was erased earlier" {
  var history = History<Letter, Unused<Letter>>.new(Map())
  history.append(Letter { names: ["ann"], stand_in_names: [] })
  history.append(Letter { names: ["bob"], stand_in_names: ["ann"] })
  expect history.erase(["ann"]).is_complete()
  expect history.erase(["bob"]) fails :bad_stand_in(1)
  expect history.events_about(["ann"]).is_empty()
}

test "the first bad stand-in is the one that's named, unless its event is held" {
  var history = History<Letter, Unused<Letter>>.new(Map())
  for _ in 0..3 {
    history.append(Letter { names: ["ann"], stand_in_names: ["ann"] })
  }

  expect history.erase(["ann"]) fails :bad_stand_in(0)
  history.hold_events("audit", 0, 1)
  expect history.erase(["ann"]) fails :bad_stand_in(1)
}
