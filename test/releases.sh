#!/bin/sh
# A shop's first release saves payments in dollars, and its second reads them in cents. They're in a
# project of their own, so that `stet accept` compares the two as it would for a user.
set -eu
package=$PWD
folder=$(mktemp -d)
trap 'rm -rf "$folder"' EXIT

shop() {
  cat <<'STET'
import acme/forget { Entry, Erasable, History, Redaction, Saved, View }
import bytes { Bytes }
import codec
import json { Json }

type Event = paid(Payment)
Event is Json, Bytes { is_saved = true }

Event is Erasable {
  Subject = Int

  fn subjects(self) -> List<Int> {
    :paid(payment) = self
    if payment.customer is some(customer) { [customer] } else { [] }
  }

  fn without(self, _customer: Int) -> Redaction<Event> {
    :paid(payment) = self
    :stand_in(:paid(Payment { ..payment, customer: none }))
  }
}

data Shop { revenue: Int = 0 }

Shop is View<Event> {
  fn apply(edit self, event: Event) {
    :paid(payment) = event
    @revenue += payment.amount
  }

  fn protected_totals(self) -> Map<Text, Int> { Map.of_pairs([("revenue", @revenue)]) }
}

fn empty_views() -> Map<Text, Shop> { Map.of_pairs([("shop", Shop {})]) }

data Archive { history: Saved<Event> }
Archive is Json { is_saved = true }
STET
}

# Prints the history and each entry, as JSON and as bytes. It ends by running the line in $1.
first_release() {
  shop
  cat <<STET
data Payment { customer: Int?, amount: u32 }

fn main() {
  var history = History<Event, Shop>.new(empty_views())
  history.append(:paid(Payment { customer: 7, amount: 12 }))
  history.append(:paid(Payment { customer: 8, amount: 3 }))
  _ = history.erase([8])

  saved = history.to_saved()
  entries: List<Entry<Event>> = history.entries
  Console.print(json.encode(saved))
  Console.print(codec.hex(bytes.encode(saved)))
  for entry in entries { Console.print("{json.encode(entry)} {codec.hex(bytes.encode(entry))}") }
  $1
}
STET
}

second_release() {
  shop
  cat <<'STET'
data Payment { customer: Int?, amount: Int }

Payment is Json, Bytes {
  is_saved = true
  version = 2

  fn upgrade(take old: PaymentV1) -> Payment {
    Payment { customer: old.customer, amount: Int(old.amount) * 100 }
  }
}

data PaymentV1 { customer: Int?, amount: u32 }
PaymentV1 is Json, Bytes { is_saved = true }

const written: Str = embed "written.txt"

// The package wrote this before it saved versions.
const unversioned = `{"entries":[{"original":{"paid":{"customer":7,"amount":12}}}],`
  + `"snapshot_positions":[],"holds":{"on_subjects":[],"on_ranges":[]},"register":{"requests":[]}}`

fn from_hex<T: Bytes<bytes.Anywhere> + Owned>(hex: Str) -> T {
  encoded = codec.from_hex(hex) else panic("it isn't hex")
  bytes.try_decode<T>(encoded) else panic("it can't be read")
}

fn revenue(saved: Saved<Event>) -> Int {
  History.restore(empty_views(), saved).views["shop"].revenue
}

// Restores a history, and then saves and restores it once more in each format.
fn print_revenues(saved: Saved<Event>) {
  again = History.restore(empty_views(), saved).to_saved()
  by_json = json.decode<Saved<Event>>(json.encode(again))
  by_bytes = from_hex<Saved<Event>>(codec.hex(bytes.encode(again)))
  Console.print("{revenue(saved)} {revenue(by_json)} {revenue(by_bytes)}")
}

fn main() {
  lines = written.lines()
  print_revenues(json.decode<Saved<Event>>(lines[0]))
  print_revenues(from_hex<Saved<Event>>(lines[1]))
  for line in lines[2..] {
    (text, hex) = line.cut(' ')
    entry = json.decode<Entry<Event>>(text)
    Console.print("{entry} {entry == from_hex<Entry<Event>>(hex else "")}")
  }

  print_revenues(json.decode<Saved<Event>>(unversioned))
  print_revenues(json.decode<Archive>(`{"history":` + unversioned + "}").history)
}
STET
}

expected='1500 1500 1500
1500 1500 1500
original(paid(Payment { customer: some(7), amount: 1200 })) true
stand_in(paid(Payment { customer: none, amount: 300 })) true
1200 1200 1200
1200 1200 1200'

# The first release either only writes, or can read too.
for last_line in '' '_ = json.decode<Saved<Event>>(json.encode(saved))'; do
  cd "$folder"
  rm -rf shop
  stet new shop tool empty
  cd shop
  stet add "$package" acme/forget

  first_release "$last_line" > src/main.stet
  stet accept
  stet run > src/written.txt

  second_release > src/main.stet
  stet accept
  stet run > restored.txt
  echo "$expected" | diff - restored.txt
done
