// A shop's second release reads what its first one stored. Its amounts went from dollars to cents,
// and its customers' numbers moved up by 1,000.
import bytes { Bytes }
import forget { Erasable, History, Redaction, Saved, View }
import json { Json }

data CustomerV1 is Json, Bytes { number: u16 }
data PaymentV1 is Json, Bytes { customer: Customer?, amount: u16 }

data Customer { number: Int }

Customer is Json, Bytes {
  version = 2
  fn upgrade(take old: CustomerV1) -> Customer { Customer { number: Int(old.number) + 1000 } }
}

data Payment { customer: Customer?, amount: Int }

Payment is Json, Bytes {
  version = 2
  fn upgrade(take old: PaymentV1) -> Payment {
    Payment { customer: old.customer, amount: Int(old.amount) * 100 }
  }
}

Payment is Erasable {
  Subject = Customer

  fn subjects(self) -> List<Customer> { [@customer].filter_map(customer => customer) }
  fn without(self, _customer: Customer) -> Redaction<Payment> {
    :stand_in(Payment { ..self, customer: none })
  }
}

data Shop { revenue: Int = 0 }

Shop is View<Payment> {
  fn apply(edit self, event: Payment) { @revenue += event.amount }
  fn protected_totals(self) -> Map<Text, Int> { Map.of_pairs([("revenue", @revenue)]) }
}

fn revenue(saved: Saved<Payment>) -> Int {
  History<Payment, Shop>.restore(Map.of_pairs([("shop", Shop {})]), saved).views["shop"].revenue
}

// The package wrote this before it saved versions.
const unversioned = `{"entries":[{"original":{"customer":{"number":7},"amount":12}}],`
  + `"snapshot_positions":[],"holds":{"on_subjects":[],"on_ranges":[]},"register":{"requests":[]}}`

test "a history without versions is read as the first, and is converted only once" {
  saved = json.decode<Saved<Payment>>(unversioned)
  expect revenue(saved) == 1200
  expect revenue(json.decode<Saved<Payment>>(json.encode(saved))) == 1200
}
