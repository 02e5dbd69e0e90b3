import forget { HeldEvent }
import ./shop { ann, bob, history_of }

test "held events stay, the rest are erased, and the receipt lists both" {
  var history = history_of([:signed_up(ann, "ann@mail")])
  history.take_snapshot()
  history.append(:paid(ann, 500))
  history.take_snapshot()
  history.append(:paid(ann, 70))
  history.hold_events("audit", 1, 2)

  receipt = history.erase([ann])
  expect not receipt.is_complete()
  expect receipt.blanked == [0] and receipt.replaced == [2] and receipt.rebuilt_snapshots == [1, 2]
  expect receipt.held_events == [HeldEvent { position: 1, holds: ["audit"] }]
  expect receipt.held_snapshots == [2]
  expect history.entries[1] == :original(:paid(ann, 500))
}

test "a hold on one subject keeps the events that they share with another" {
  var history = history_of([:paid(ann, 500)])
  history.hold_subject("lawsuit", bob)
  history.append(:introduced(ann, bob))
  expect history.erase([ann]).held_events == [HeldEvent { position: 1, holds: ["lawsuit"] }]
  expect history.events_about([ann]) == [1]
}

test "an erasure can be completed once every hold is released" {
  var history = history_of([:paid(ann, 500)])
  history.hold_subject("lawsuit", ann)
  history.hold_events("audit", 0, 99)
  history.hold_events("lawsuit", 0, 1)
  expect history.holds_on(0) == ["audit", "lawsuit"]

  expect history.release_hold("lawsuit")
  expect not history.release_hold("lawsuit")
  expect history.erase([ann]).held_events == [HeldEvent { position: 0, holds: ["audit"] }]

  expect history.release_hold("audit")
  expect history.events_about([ann]) == [0]
  expect history.erase([ann]).is_complete()
  expect history.events_about([ann]).is_empty() and history.holds.on_subjects.is_empty()
}

test "a hold on events about others doesn't appear in the receipt" {
  var history = history_of([:paid(ann, 500), :paid(bob, 70)])
  history.hold_subject("lawsuit", bob)
  expect history.erase([ann]).is_complete()
}

test "totals are compared with the held events left in" {
  var history = history_of([:voucher(ann, 30), :voucher(ann, -30)])
  history.hold_events("audit", 0, 1)
  expect history.erase([ann]) fails :alters_totals(_)
}

test "releasing a hold leaves the others on the same subject and the same events" {
  var history = history_of([:paid(ann, 500), :paid(bob, 70)])
  for name in ["audit", "audit 2", ""] {
    history.hold_subject(name, ann)
    history.hold_events(name, 1, 2)
  }

  expect history.release_hold("audit")
  expect history.holds_on(each(0, 1)) == ["", "audit 2"]
}

type Case = audit | lawsuit
type Position = Int where 0 <= it <= 7
data Span { case: Case, start: Position, extra: Position }

test "a receipt names the holds on each event, however their ranges overlap" (
  spans: List<Span>,
  is_by_ann: [Bool; 12],
) {
  var history = history_of([]), expected = List<HeldEvent>()
  for span in spans {
    history.hold_events(span.case.name, span.start, span.start + span.extra + 1)
  }

  for position, is_ann in is_by_ann {
    history.append(:paid(if is_ann { ann } else { bob }, 1))
    covering = spans.filter(span => span.start <= position <= span.start + span.extra)
    cases = Case.all.filter(case => covering.any(span => span.case == case))
    if is_ann and not cases.is_empty() {
      expected.push(HeldEvent { position, holds: cases.map(case => Text(case.name)) })
    }
  }

  expect history.erase([ann]).held_events == expected
}

test "holding the whole of an empty log holds nothing" {
  var history = history_of([])
  history.hold_events("audit", 0, history.entries.size)
  history.append(:paid(ann, 500))
  expect history.erase([ann]).is_complete()
  expect not history.release_hold("audit")
}
