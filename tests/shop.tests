// The shop whose history the tests use. Its customers are numbers.
import bytes { Bytes }
import forget { AlteredTotal, Erasable, History, Redaction, View }
import json { Json }

// These are long enough to search for in what's saved.
pub const ann = 701
pub const bob = 702
pub const cat = 703

pub type Event =
  | signed_up(customer: Int, email: Text)
  | paid(customer: Int?, cents: Int)
  // This is a payment with a memo, which its stand-in leaves out.
  | bought(customer: Int?, cents: Int, memo: Text)
  // A voucher is blanked, which loses its amount.
  | voucher(customer: Int, cents: Int)
  // A referral is blanked for the friend, and its stand-in for the referrer still names them.
  | referred(by: Int, friend: Int)
  // An introduction's stand-in keeps its other customer.
  | introduced(by: Int?, friend: Int?)
  // A meeting is blanked for any of its customers.
  | met(customers: List<Int>)
  // A note's stand-in still names its customer.
  | note(customer: Int)
  | opened

Event is Json, Bytes

pub Event is Erasable {
  Subject = Int

  fn subjects(self) -> List<Int> {
    match self {
      :signed_up(customer, _) | :voucher(customer, _) | :note(customer) => [customer]
      :paid(customer, _) | :bought(customer, _, _) => known([customer])
      :referred(by, friend) => [by, friend]
      :introduced(by, friend) => known([by, friend])
      :met(customers) => customers
      :opened => []
    }
  }

  fn without(self, subject: Int) -> Redaction<Event> {
    match self {
      :signed_up(_, _) | :voucher(_, _) | :met(_) | :opened => :blank
      :paid(_, cents) => :stand_in(:paid(none, cents))
      :bought(_, cents, _) => :stand_in(:bought(none, cents, ""))
      :referred(by, _) => if subject == by { :stand_in(self) } else { :blank }
      :introduced(by, friend) => :stand_in(:introduced(hide(by, subject), hide(friend, subject)))
      :note(_) => :stand_in(self)
    }
  }
}

fn hide(customer: Int?, subject: Int) -> Int? {
  if customer == subject { none } else { customer }
}

fn known(customers: [Int?]) -> List<Int> { customers.filter_map(customer => customer) }

pub fn sign_up(customer: Int) -> Event { :signed_up(customer, "{customer}@mail") }

pub type Report = sales(Int) | emails(List<Text>) | introducers(List<Int>)

pub Report is View<Event> {
  fn apply(edit self, event: Event) {
    match edit self {
      :sales(total) => if event is :paid(_, cents) | :bought(_, cents, _) | :voucher(_, cents) {
        total += cents
      }
      :emails(emails) => if event is :signed_up(_, email) { emails.push(email) }
      :introducers(customers) => if event is :introduced(some(by), _) { customers.push(by) }
    }
  }

  fn protected_totals(self) -> Map<Text, Int> {
    if self is :sales(total) { Map.of_pairs([("revenue", total)]) } else { Map() }
  }
}

pub fn empty_views() -> Map<Text, Report> {
  Map.of_pairs([("sales", :sales(0)), ("emails", :emails([])), ("introducers", :introducers([]))])
}

// Takes a snapshot at each of the positions in `snapshots`.
pub fn history_of(events: [Event], snapshots: [Int] = []) -> History<Event, Report> {
  var history = History<Event, Report>.new(empty_views())
  for position in 0..=events.size {
    if snapshots.has(position) { history.take_snapshot() }
    if events.get(position) is some(event) { history.append(event) }
  }

  history
}

// What a refusal names when only the revenue would change.
pub fn altered_revenue(before: Int, after: Int, position: Size) -> List<AlteredTotal> {
  [AlteredTotal { view: "sales", total: "revenue", position, before, after }]
}

// Describes the register, as in "R1 for 7 is open, R2 for 8 is done".
pub fn listed(history: History<Event, Report>) -> Text {
  history.requests()
    .map(request => "{request.reference} for {request.subject} is {request.state.name}")
    .join(", ")
}
