// The shop that the register's tests use. Its customers are numbers, and some can't be erased.
import bytes { Bytes }
import forget {
  AlteredTotal, Erasable, History, Redaction, RequestOutcome, RequestReport, Settlement, View,
}
import json { Json }

pub type Event =
  | signed_up(customer: Int)
  | paid(customer: Int?, cents: Int)
  // A voucher is blanked, which loses its amount.
  | voucher(customer: Int, cents: Int)
  // A note's stand-in still names its customer.
  | note(customer: Int)
  // A referral is blanked for any of its customers.
  | referred(customers: List<Int>)

Event is Json, Bytes

pub Event is Erasable {
  Subject = Int

  fn subjects(self) -> List<Int> {
    match self {
      :signed_up(customer) | :paid(some(customer), _) => [customer]
      :voucher(customer, _) | :note(customer) => [customer]
      :paid(none, _) => []
      :referred(customers) => customers
    }
  }

  fn without(self, _customer: Int) -> Redaction<Event> {
    match self {
      :signed_up(_) | :voucher(_, _) | :referred(_) => :blank
      :paid(_, cents) => :stand_in(:paid(none, cents))
      :note(_) => :stand_in(self)
    }
  }
}

pub data Shop { members: List<Int> = [], revenue: Int = 0 }

pub Shop is View<Event> {
  fn apply(edit self, event: Event) {
    match event {
      :signed_up(customer) => @members.push(customer)
      :paid(_, cents) | :voucher(_, cents) => @revenue += cents
      :note(_) | :referred(_) => {}
    }
  }

  fn protected_totals(self) -> Map<Text, Int> { Map.of_pairs([("revenue", @revenue)]) }
}

pub fn empty_views() -> Map<Text, Shop> { Map.of_pairs([("shop", Shop {})]) }

pub fn history_of(events: [Event]) -> History<Event, Shop> {
  var history = History<Event, Shop>.new(empty_views())
  for event in events { history.append(event) }
  history
}

// Describes the register, as in "R1 for 7 is open, R2 for 8 is done".
pub fn listed(history: History<Event, Shop>) -> Text {
  history.requests()
    .map(request => "{request.reference} for {request.subject} is {request.state.name}")
    .join(", ")
}

pub fn report(reference: Str, erased: [Size], outcome: RequestOutcome) -> RequestReport {
  RequestReport { reference, erased, outcome }
}

pub fn alters_revenue(before: Int, after: Int, position: Size) -> RequestOutcome {
  altered = AlteredTotal { view: "shop", total: "revenue", position, before, after }
  :refused(:alters_totals([altered]))
}

// What the next settling has to report, if nothing changes.
pub fn repeated(settlement: Settlement) -> Settlement {
  open = settlement.requests.filter(given => given.outcome is not :done)
  requests = open.map(given => report(given.reference, [], given.outcome))
  Settlement { requests, rebuilt_snapshots: [] }
}
