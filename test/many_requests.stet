// Checks that settling and appending stay fast with many requests. Prints how long each part took.
import forget { Erasable, History, Redaction, RequestReport, View }
import random
import ./measuring { confirm, timed }

const customer_count = 10_000
const snapshot_count = 20
const asking_count = 1_000
const chain_size = 300
const voucher_holders: List<Int> = [100, 500, 900]

type Event =
  | paid(customer: Int?, cents: Int)
  | voucher(customer: Int, cents: Int)
  // It's blanked for the friend, and its stand-in is bad for whoever referred them.
  | referred(by: Int, friend: Int)
  // It's anonymous once the friend is erased, but loses its amount if the referrer goes first.
  | bonus(by: Int, friend: Int, cents: Int)

Event is Erasable {
  Subject = Int

  fn subjects(self) -> List<Int> {
    match self {
      :paid(some(customer), _) | :voucher(customer, _) => [customer]
      :paid(none, _) => []
      :referred(by, friend) | :bonus(by, friend, _) => [by, friend]
    }
  }

  fn without(self, customer: Int) -> Redaction<Event> {
    match self {
      :paid(_, cents) => :stand_in(:paid(none, cents))
      :referred(by, _) if customer == by => :stand_in(self)
      :bonus(_, friend, cents) if customer == friend => :stand_in(:paid(none, cents))
      :referred(_, _) | :voucher(_, _) | :bonus(_, _, _) => :blank
    }
  }
}

data Sales { revenue: Int = 0, spent_by: Map<Int, Int> = Map() }

Sales is View<Event> {
  fn apply(edit self, event: Event) {
    if event is :paid(_, cents) | :voucher(_, cents) | :bonus(_, _, cents) { @revenue += cents }

    if event is :paid(some(customer), cents) { @spent_by.get_or_insert(customer, 0) += cents }
  }

  fn protected_totals(self) -> Map<Text, Int> { Map.of_pairs([("revenue", @revenue)]) }
}

fn history_of(payment_count: Int) -> History<Event, Sales> {
  var history = History<Event, Sales>.new(Map.of_pairs([("sales", Sales {})]))
  for position in 0..payment_count {
    history.append(:paid(position % customer_count, 250))
    if (position + 1) % (payment_count / snapshot_count) == 0 { history.take_snapshot() }
  }

  history
}

// What came of trying each customer once, and of settling the same history.
type Comparison {
  one_by_one: Duration,
  settling: Duration,
  tried: History<Event, Sales>,
  settled: History<Event, Sales>,
  reports: List<RequestReport>,
}

// Everyone in `asking` goes on the register, and all but `done_count` of them have to be refused.
fn time_both_ways(
  label: Str,
  take history: History<Event, Sales>,
  asking: [Int],
  done_count: Int,
) -> Comparison {
  var tried = copy history
  (_, one_by_one) = timed("try {label} one by one", () => {
    for customer in asking {
      _ = tried.erase([customer]) catch _ {}
    }
  })

  for customer in asking { history.record_request("R{customer}", customer) }
  (reports, settling) = timed("settle {label}", () => history.settle().requests)
  confirm(reports.count(report => report.outcome is :done) == done_count, "{done_count} were done")
  confirm(reports.all(report => report.outcome is not :held(_)), "the rest were refused")
  Comparison { one_by_one, settling, tried, settled: history, reports }
}

fn check_settling() {
  var history = history_of(100_000)
  for customer in voucher_holders { history.append(:voucher(customer, 500)) }
  asking = List.filled_by(asking_count, customer => customer)
  both = time_both_ways("{asking_count} customers", history, asking, done_count: 997)

  refused =
    both.reports.filter(report => report.outcome is :refused(_)).map(report => report.reference)
  confirm(refused == ["R100", "R500", "R900"], "the three with vouchers were refused")
  confirm(both.settled.entries == both.tried.entries, "both ways give the same log")
  confirm(both.settling * 5 < both.one_by_one, "settling takes less than a fifth of the time")
}

// Each customer can be erased only with or after their friend, and one with a voucher can't be.
fn time_referrals(friend_offset: Int) -> Duration {
  var history = history_of(10_000)
  for customer in 1..chain_size - 1 {
    history.append(:referred(customer, customer + friend_offset))
  }

  history.append(:voucher(chain_size, 500))
  for customer in 0..=chain_size { history.record_request("R{customer}", customer) }
  label = "settle a chain of referrals, with friends at {friend_offset}"
  (reports, took) = timed(label, () => history.settle().requests)
  done_count = reports.count(report => report.outcome is :done)
  confirm(done_count == chain_size, "everyone in the chain was done")
  took
}

fn shuffled(count: Size, edit rng: random.Rng) -> List<Int> {
  var customers = List.filled_by(count, customer => customer)
  rng.shuffle(edit customers)
  customers
}

// Gives a voucher to the highest number in `asking`, so that they can't all be erased together.
fn time_chain(
  label: Str,
  take history: History<Event, Sales>,
  asking: [Int],
  done_count: Int,
) -> Comparison {
  holder = asking.size - 1
  history.append(:voucher(holder, 500))
  both = time_both_ways(label, history, asking, done_count)
  confirm(both.settled.events_about([holder]).size > 0, "the voucher's holder was refused")
  both
}

// Each of these customers refers the next.
fn check_long_chain(chain: [Int]) {
  var history = history_of(100_000)
  for index in 1..chain.size { history.append(:referred(chain[index - 1], chain[index])) }
  asking = List.filled_by(chain.size + 1, customer => customer)
  both = time_chain("a chain of {chain.size}", history, asking, done_count: chain.size)
  confirm(both.settling < both.one_by_one * 10, "a long chain takes less than ten times as long")
}

// Each customer waits for the next, and for up to two others who come later, because of a stand-in
// or of a total. One of them may hold a voucher, which stops all who come before.
fn check_drawn_chain(bonus_percent: Int, has_voucher: Bool, edit rng: random.Rng) {
  chain = shuffled(200, edit rng)
  var links = List<Event>()
  for index in 1..chain.size {
    by = chain[index - 1]
    later = chain[index..]
    others = List.filled_by(rng.below(3), _ => rng.choice(later) else panic("someone comes later"))
    for friend in [chain[index]] + others {
      is_bonus = rng.below(100) < bonus_percent
      links.push(if is_bonus { :bonus(by, friend, 100) } else { :referred(by, friend) })
    }
  }

  rng.shuffle(edit links)
  var history = history_of(20_000)
  for link in links { history.append(link) }
  stopped = if has_voucher { chain[..=rng.below(chain.size)] } else { [] }
  if stopped.last() is some(holder) { history.append(:voucher(holder, 500)) }

  label = "a chain with {bonus_percent}% bonuses and {stopped.size} stopped"
  asking = shuffled(chain.size + 1, edit rng)
  both = time_chain(label, history, asking, done_count: chain.size - stopped.size)

  // Only a replay shows whether a bonus is free, so each link of those costs an erasure of its own.
  // These runs are short, so they're given room for a busy machine.
  factor = if bonus_percent == 0 { 10 } else { 20 }
  confirm(
    both.settling < both.one_by_one * factor + 500ms,
    "a drawn chain doesn't take a round for each link",
  )
}

fn time_appends(request_count: Int) -> Duration {
  var history = history_of(0)
  for index in 0..request_count { history.record_request("R{index}", customer_count + index) }
  (_, took) = timed("append a million events beside {request_count} requests", () => {
    for position in 0..1_000_000 { history.append(:paid(position % customer_count, 250)) }
  })

  took
}

fn time_late_events(log_size: Int) -> Duration {
  var history = history_of(log_size)
  for position in history.snapshots.map(snapshot => snapshot.position) {
    history.drop_snapshot(position)
  }

  history.record_request("R7", 7)
  (_, took) = timed("append 2,000 late events to a log of {log_size}", () => {
    for _ in 0..2_000 { history.append(:paid(7, 250)) }
  })

  took
}

// This leaves room for a busy machine. Reading the whole register or log each time takes far
// longer.
fn is_comparable(small: Duration, large: Duration) -> Bool { large < small * 5 + 500ms }

fn main() {
  check_settling()
  var rng = random.new(1)
  for bonus_percent in [0, 10, 50, 100] {
    for has_voucher in [false, true] { check_drawn_chain(bonus_percent, has_voucher, edit rng) }
  }

  check_long_chain(List.filled_by(600, index => 277 * index % 600))
  check_long_chain(shuffled(1_000, edit rng))
  confirm(
    is_comparable(time_referrals(-1), time_referrals(1)),
    "a chain settles in either direction",
  )
  confirm(
    is_comparable(time_appends(0), time_appends(100_000)),
    "appending doesn't read the register",
  )
  confirm(
    is_comparable(time_late_events(10_000), time_late_events(1_000_000)),
    "appending doesn't replay the log",
  )
}
