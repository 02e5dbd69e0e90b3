// The register, with events that several subjects share, so that one's erasure affects another's.
import forget { AlteredTotal, Erasable, HeldEvent, History, Redaction, RequestReport, View }
import ./helpers { repeated, report }

type Diner = ann | bob | cat | dan | eve
type Cents = Int where -1 <= it <= 1

// What becomes of a bill when one of its diners is erased.
type Effect = drops_name | drops_amount | blanks | keeps_name
type Diners = List<(Diner, Effect)> where it.size <= 3

data Bill { diners: Diners, cents: Cents = 0 }

Bill is Erasable {
  Subject = Diner

  fn subjects(self) -> List<Diner> { @diners.map(diner => diner.0) }

  fn without(self, subject: Diner) -> Redaction<Bill> {
    (_, effect) = @diners.first_where(diner => diner.0 == subject) else panic("it names them")
    others = @diners.filter(diner => diner.0 != subject)
    match effect {
      :drops_name => :stand_in(Bill { diners: others, cents: @cents })
      :drops_amount => :stand_in(Bill { diners: others })
      :blanks => :blank
      :keeps_name => :stand_in(self)
    }
  }
}

data Till { cents: Int = 0 }

Till is View<Bill> {
  fn apply(edit self, event: Bill) { @cents += event.cents }
  fn protected_totals(self) -> Map<Text, Int> { Map.of_pairs([("cents", @cents)]) }
}

fn history_of(bills: [Bill], asking: [Diner]) -> History<Bill, Till> {
  var history = History<Bill, Till>.new(Map.of_pairs([("till", Till {})]))
  for bill in bills { history.append(bill) }
  for diner in asking { history.record_request(diner.name, diner) }
  history
}

test "a refusal that someone else's erasure lifts doesn't stand" {
  shared = Bill { diners: [(:ann, :keeps_name), (:bob, :blanks)] }
  bills = [shared, Bill { diners: [(:ann, :blanks)] }, Bill { diners: [(:cat, :keeps_name)] }]
  var history = history_of(bills, asking: [:ann, :bob, :cat])
  expect history.settle().requests == [
    report("ann", [0, 1], :done),
    report("bob", [0], :done),
    report("cat", [], :refused(:bad_stand_in(2))),
  ]
}

test "a refused subject's report has what others' erasures took, and the refusal that's left" {
  shared = Bill { diners: [(:ann, :keeps_name), (:bob, :blanks)] }
  var history =
    history_of([shared, Bill { diners: [(:ann, :blanks)], cents: 1 }], asking: [:ann, :bob])
  altered = AlteredTotal { view: "till", total: "cents", position: 2, before: 1, after: 0 }
  expect history.settle().requests
    == [report("ann", [0], :refused(:alters_totals([altered]))), report("bob", [0], :done)]
}

test "a late event is erased for all of its subjects on the register, and kept for the others" {
  var history = history_of([], asking: [:ann, :cat])
  history.append(Bill { diners: [(:ann, :drops_name), (:bob, :blanks), (:cat, :drops_name)] })
  expect history.entries == [:stand_in(Bill { diners: [(:bob, :blanks)] })]
}

test "a late event that can't be erased for one subject is erased for none" {
  var history = history_of([], asking: [:ann, :cat])
  bill = Bill { diners: [(:ann, :drops_name), (:cat, each(:keeps_name, :drops_amount))], cents: 1 }
  history.append(bill)
  expect history.entries == [:original(bill)] and history.views["till"].cents == 1
}

test "a hold on someone else in a late event keeps it whole" {
  var history = history_of([], asking: [:ann])
  history.hold_subject("lawsuit", :bob)
  bill = Bill { diners: [(:ann, :drops_name), (:bob, :drops_name)] }
  history.append(bill)
  expect history.entries == [:original(bill)]
}

fn check_report(
  before: History<Bill, Till>,
  after: History<Bill, Till>,
  diner: Diner,
  given: RequestReport,
) {
  left = after.events_about([diner])
  expect given.reference == diner.name
  expect given.erased == before.events_about([diner]).filter(position => not left.has(position))
  expect (given.outcome is :done) == left.is_empty()
  if given.outcome is :refused(refusal) { expect after.preview([diner]) fails refusal }
  if given.outcome is :held(held) {
    expect held == left.map(position => HeldEvent { position, holds: after.holds_on(position) })
    expect held.all(event => not event.holds.is_empty())
  }
}

type Bills = List<Bill> where it.size <= 4

test "every report is true of the history that settling leaves" (
  first: Bills,
  second: Bills,
  held: Diner?,
) {
  var history = history_of(first, asking: [])
  history.take_snapshot()
  for bill in second { history.append(bill) }
  if held is some(diner) { history.hold_subject("lawsuit", diner) }
  asking: List<Diner> = [:dan, :ann, :cat, :bob]
  for diner in asking { history.record_request(diner.name, diner) }

  before = copy history
  settlement = history.settle()
  open = asking.filter(diner => not before.events_about([diner]).is_empty())
  expect settlement.requests.size == open.size
  for index, diner in open {
    check_report(before, history, diner, settlement.requests[index])
  }

  // An event changes only for someone who isn't refused.
  erased = settlement.requests
    .filter(given => given.outcome is not :refused(_))
    .flat_map(given => given.erased)
  for position, entry in before.entries {
    expect (history.entries[position] != entry) == erased.has(position)
  }

  expect settlement.rebuilt_snapshots.has(first.size)
    == erased.any(position => position < first.size)
  expect history.views == before.views and history.snapshots == before.snapshots
  expect history.settle().requests.all(given => given.erased.is_empty())

  var together = copy before
  _ = together.erase(open) catch _ { return }
  expect history.entries == together.entries
}

// Erasing a shared bill changes whose events come first, and so how the rest are grouped.
test "settling again repeats each outcome, whoever shared a bill" (
  shared: Bills,
  amounts: [Cents; 5],
  held: Diner?,
) {
  var history = history_of(shared, asking: [])
  for index, diner in Diner.all {
    history.append(Bill { diners: [(diner, :blanks)], cents: amounts[index] })
    history.record_request(diner.name, diner)
  }

  if held is some(diner) { history.hold_subject("lawsuit", diner) }
  first = history.settle()
  saved = history.to_saved()
  expect history.settle() == repeated(first) and history.to_saved() == saved
}
