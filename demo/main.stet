// A shop forgets a customer. It's held up by an audit, and later by its own books.
import forget { Erasable, History, Receipt, Redaction, View }

type Event =
  | signed_up(customer: Int, email: Text)
  | paid(customer: Int?, cents: Int)
  | bought_credit(customer: Int, cents: Int)
  | spent_credit(customer: Int, cents: Int)

Event is Erasable {
  Subject = Int

  fn subjects(self) -> List<Int> {
    match self {
      :signed_up(customer, _) | :paid(some(customer), _) => [customer]
      :bought_credit(customer, _) | :spent_credit(customer, _) => [customer]
      :paid(none, _) => []
    }
  }

  fn without(self, _customer: Int) -> Redaction<Event> {
    match self {
      :paid(_, cents) => :stand_in(:paid(none, cents))
      :signed_up(_, _) | :bought_credit(_, _) | :spent_credit(_, _) => :blank
    }
  }
}

data Books { revenue: Int = 0, credit_owed: Int = 0 }

fn Books.record(edit self, event: Event) {
  match event {
    :paid(_, cents) => @revenue += cents
    :bought_credit(_, cents) => @credit_owed += cents
    :spent_credit(_, cents) => @credit_owed -= cents
    :signed_up(_, _) => {}
  }
}

// Each kind of view is a case.
type Report = books(Books) | mailing_list(List<Text>)

Report is View<Event> {
  fn apply(edit self, event: Event) {
    match edit self {
      :books(books) => books.record(event)
      :mailing_list(emails) => if event is :signed_up(_, email) { emails.push(email) }
    }
  }

  fn protected_totals(self) -> Map<Text, Int> {
    match self {
      :books(books) =>
        Map.of_pairs([("revenue", books.revenue), ("credit owed", books.credit_owed)])
      :mailing_list(_) => Map()
    }
  }
}

const ann = 1
const bob = 2

fn print_receipt(receipt: Receipt) {
  Console.print("  blanked events {receipt.blanked}, and replaced {receipt.replaced}")
  Console.print(
    "  rebuilt snapshots {receipt.rebuilt_snapshots}, and changed views {receipt.changed_views}"
  )
  for held in receipt.held_events { Console.print("  {held}") }

  Console.print(if receipt.is_complete() { "  complete" } else { "  not complete" })
}

fn forget_customer(edit history: History<Event, Report>, customer: Int) {
  receipt = history.erase([customer]) catch refusal {
    Console.print("  refused: {refusal}")
    return
  }

  print_receipt(receipt)
}

fn main() {
  var history = History<Event, Report>.new(Map.of_pairs([
    ("books", :books(Books {})),
    ("mailing list", :mailing_list([])),
  ]))

  history.append(:signed_up(ann, "ann@example.com"))
  history.append(:signed_up(bob, "bob@example.com"))
  history.append(:paid(ann, 1200))
  history.take_snapshot()
  history.append(:paid(ann, 300))
  history.append(:bought_credit(bob, 500))
  history.hold_events("the tax audit", 2, 3)

  Console.print("Ann asks to be forgotten during an audit.")
  forget_customer(edit history, ann)

  Console.print("The audit ends.")
  _ = history.release_hold("the tax audit")
  forget_customer(edit history, ann)

  Console.print("Bob asks too, while the shop still owes him credit.")
  forget_customer(edit history, bob)

  Console.print("Bob spends his credit.")
  history.append(:spent_credit(bob, 500))
  forget_customer(edit history, bob)

  Console.print("What's left:")
  for position, entry in history.entries {
    Console.print(match entry {
      :original(event) => "  {position}: {event}"
      :stand_in(event) => "  {position}: {event}, a stand-in"
      :blank => "  {position}: blank"
    })
  }
}
