// A shop's second release reads what its first one stored. Its amounts went from dollars to cents,
// and its customers' numbers moved up by 1,000.
import bytes { Bytes }
import forget {
  Entry, Erasable, History, Holds, Redaction, Register, Request, Saved, Snapshot, View,
}
import json { Json }

data CustomerV1 is Json, Bytes { number: u16 }
data PaymentV1 is Json, Bytes { customer: Customer?, amount: u16 }

data Customer { number: Int }

Customer is Json, Bytes {
  version = 2
  fn upgrade(take old: CustomerV1) -> Customer { Customer { number: Int(old.number) + 1000 } }
}

data Payment { customer: Customer?, amount: Int }

Payment is Json, Bytes {
  version = 2
  fn upgrade(take old: PaymentV1) -> Payment {
    Payment { customer: old.customer, amount: Int(old.amount) * 100 }
  }
}

Payment is Erasable {
  Subject = Customer

  fn subjects(self) -> List<Customer> { [@customer].filter_map(customer => customer) }
  fn without(self, _customer: Customer) -> Redaction<Payment> {
    :stand_in(Payment { ..self, customer: none })
  }
}

data Shop { revenue: Int = 0 }

Shop is View<Payment> {
  fn apply(edit self, event: Payment) { @revenue += event.amount }
  fn protected_totals(self) -> Map<Text, Int> { Map.of_pairs([("revenue", @revenue)]) }
}

fn revenue(saved: Saved<Payment>) -> Int {
  History<Payment, Shop>.restore(Map.of_pairs([("shop", Shop {})]), saved).views["shop"].revenue
}

// The package wrote this before it saved versions.
const unversioned = `{"entries":[{"original":{"customer":{"number":7},"amount":12}}],`
  + `"snapshot_positions":[],"holds":{"on_subjects":[],"on_ranges":[]},"register":{"requests":[]}}`

test "a history without versions is read as the first, and is converted only once" {
  saved = json.decode<Saved<Payment>>(unversioned)
  expect revenue(saved) == 1200
  expect revenue(json.decode<Saved<Payment>>(json.encode(saved))) == 1200
}

data AsWritten is Json { history: Saved<Payment> }

test "a history that's in cents but has no versions is rewritten as README.md says" {
  text = unversioned.replace("12", "1200")
  saved = json.decode<AsWritten>(`{"history":` + text + "}").history
  expect revenue(json.decode<Saved<Payment>>(json.encode(saved))) == 1200
}

// The payment as the first release had it.
data OldPayment { customer: CustomerV1?, amount: u16 }

OldPayment is Erasable {
  Subject = CustomerV1

  fn subjects(self) -> List<CustomerV1> { [@customer].filter_map(customer => customer) }
  fn without(self, _customer: CustomerV1) -> Redaction<OldPayment> { :blank }
}

fn renumbered(old_customer: CustomerV1) -> Customer {
  Customer { number: 1000 + Int(old_customer.number) }
}

fn in_cents(payment: OldPayment) -> Payment {
  customer = payment.customer.map(old_customer => renumbered(old_customer))
  Payment { customer, amount: 100 * Int(payment.amount) }
}

fn converted(entry: Entry<OldPayment>) -> Entry<Payment> {
  match entry {
    :original(payment) => :original(in_cents(payment))
    :stand_in(payment) => :stand_in(in_cents(payment))
    :blank => :blank
  }
}

fn holds_on<Subject: Key + Owned + Copy>(subjects: [Subject]) -> Holds<Subject> {
  var holds = Holds<Subject> { on_subjects: Map(), on_ranges: [] }
  for subject in subjects { holds.on_subjects[subject] = ["suit"] }
  holds
}

fn register_of<Subject: Key + Owned + Copy>(subjects: [Subject]) -> Register<Subject> {
  var requests = List<Request<Subject>>()
  for index, subject in subjects { requests.push(Request { reference: "R{index}", subject }) }
  Register { requests }
}

// A record of the program's own.
data Archive<T> { contents: T }
Archive<T: Json> is Json { is_saved = true }
Archive<T: Bytes<For>> is Bytes { is_saved = true }

trait Storable: Json + Bytes<bytes.Anywhere> + Equal + Owned + Copy {}
every Json + Bytes<bytes.Anywhere> + Equal + Owned + Copy is Storable {}

fn expect_read_as<Was: Storable, Now: Storable>(stored: Was, expected: Now) {
  expect json.try_decode<Now>(json.encode(stored)) == expected
  expect bytes.try_decode<Now>(bytes.encode(stored)) == expected
}

fn expect_converted_once<Was: Storable, Now: Storable>(stored: Was, expected: Now) {
  expect_read_as(stored, expected)
  expect_read_as(expected, expected)
  expect_read_as(Archive { contents: stored }, Archive { contents: expected })
  expect_read_as(Archive { contents: expected }, Archive { contents: expected })
}

test "whatever holds events, views or ids is converted once, alone or in a saved record" (
  entries: List<Entry<OldPayment>>,
  view: OldPayment,
  held: List<CustomerV1>,
  asking: List<CustomerV1>,
) {
  was = Saved<OldPayment> {
    entries,
    snapshot_positions: [],
    holds: holds_on(held),
    register: register_of(asking),
  }

  now = Saved<Payment> {
    entries: entries.map(entry => converted(entry)),
    snapshot_positions: [],
    holds: holds_on(held.map(customer => renumbered(customer))),
    register: register_of(asking.map(customer => renumbered(customer))),
  }

  expect_converted_once(was, now)
  expect_converted_once(was.entries, now.entries)
  for position, entry in was.entries { expect_converted_once(entry, now.entries[position]) }
  expect_converted_once(was.holds, now.holds)
  expect_converted_once(was.register, now.register)
  expect_converted_once(
    Snapshot<OldPayment> { position: 1, views: Map.of_pairs([("latest", view)]) },
    Snapshot<Payment> { position: 1, views: Map.of_pairs([("latest", in_cents(view))]) },
  )
}
