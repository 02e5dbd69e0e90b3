// Erases one customer, and then half of them, from a million events, and corrects an early event.
// Prints how long each part took.
import forget { Erasable, History, Redaction, View }
import ./measuring { confirm, timed }

const event_count = 1_000_000
const customer_count = 100_000
const snapshot_count = 20
const held_customer_count = 10_000
const cents = 250

data Payment { customer: Int?, cents: Int }

Payment is Erasable {
  Subject = Int

  fn subjects(self) -> List<Int> {
    if @customer is some(customer) { [customer] } else { [] }
  }

  fn without(self, _customer: Int) -> Redaction<Payment> {
    :stand_in(Payment { ..self, customer: none })
  }
}

data Sales { revenue: Int = 0, spent_by: Map<Int, Int> = Map() }

Sales is View<Payment> {
  fn apply(edit self, event: Payment) {
    @revenue += event.cents
    if event.customer is some(customer) { @spent_by.get_or_insert(customer, 0) += event.cents }
  }

  fn protected_totals(self) -> Map<Text, Int> { Map.of_pairs([("revenue", @revenue)]) }
}

fn empty_views() -> Map<Text, Sales> { Map.of_pairs([("sales", Sales {})]) }

fn full_history() -> History<Payment, Sales> {
  var history = History<Payment, Sales>.new(empty_views())
  for position in 0..event_count {
    if position % (event_count / snapshot_count) == 0 { history.take_snapshot() }
    history.append(Payment { customer: position % customer_count, cents })
  }

  for customer in 0..held_customer_count { history.hold_subject("case {customer}", customer) }
  history
}

fn main() {
  events_each = event_count / customer_count
  var (history, _) = timed("append", full_history)

  (one, _) = timed("erase one", () => history.erase([customer_count - 1]))
  confirm(one.is_complete() and one.replaced.size == events_each, "one customer was erased")

  half = List.filled_by(customer_count / 2, customer => customer)
  (many, _) = timed("erase half", () => history.erase(half))
  confirm(many.held_events.size == held_customer_count * events_each, "the held events were listed")
  confirm(history.events_about(half).size == many.held_events.size, "only those are left")

  sales = history.views["sales"]
  confirm(sales.revenue == event_count * cents, "the revenue is the same")
  confirm(sales.spent_by.size == half.size - 1 + held_customer_count, "the view forgot the rest")

  // This is the first payment of the first customer who is neither held nor erased.
  position = half.size
  (correction, _) =
    timed("correct", () => history.correct(position, Payment { customer: none, cents }))
  confirm(correction.rebuilt_snapshots.size == snapshot_count - 2, "two snapshots came before it")
  confirm(correction.changed_views == ["sales"], "the correction changed the view")

  (again, _) =
    timed("restore", () => History<Payment, Sales>.restore(empty_views(), history.to_saved()))
  confirm(again.snapshots == history.snapshots, "the rebuilt snapshots match a full replay")
}
