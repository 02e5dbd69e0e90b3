// Which totals a refusal names, when there are several views with several totals each.
import forget { AlteredTotal, Erasable, History, Redaction, View }
import ./helpers { Person }

type Branch = north | south | west
type Account = cash | credit
type Cents = Int where -1 <= it <= 1

data Posting { who: Person, branch: Branch, account: Account, cents: Cents }

Posting is Erasable {
  Subject = Person

  fn subjects(self) -> List<Person> { [@who] }
  fn without(self, _subject: Person) -> Redaction<Posting> { :blank }
}

// Each branch has a view, and each of its accounts is a protected total.
data Ledger { branch: Branch, cents: Map<Text, Int> = Map() }

Ledger is View<Posting> {
  fn apply(edit self, event: Posting) {
    if event.branch == @branch { @cents.get_or_insert(event.account.name, 0) += event.cents }
  }

  fn protected_totals(self) -> Map<Text, Int> { @cents }
}

fn empty_history() -> History<Posting, Ledger> {
  History.new(Map.of(Branch.all, branch => (Text(branch.name), Ledger { branch })))
}

fn zeroed(view: Str, total: Str, position: Size, before: Int) -> AlteredTotal {
  AlteredTotal { view, total, position, before, after: 0 }
}

test "a refusal names the altered totals of every view, and no others" {
  var history = empty_history()
  history.append(Posting { who: :ann, branch: :north, account: :cash, cents: 1 })
  history.append(Posting { who: :bob, branch: :south, account: :cash, cents: 1 })
  history.append(Posting { who: :ann, branch: :west, account: :cash, cents: 1 })
  history.append(Posting { who: :ann, branch: :west, account: :credit, cents: -1 })
  altered: List<AlteredTotal> = [
    zeroed("north", "cash", 4, 1),
    zeroed("west", "cash", 4, 1),
    zeroed("west", "credit", 4, -1),
  ]

  expect history.erase([:ann]) fails :alters_totals(altered)
}

// The totals that would differ after these postings, if Ann's were left out.
fn altered_by_ann(postings: [Posting]) -> List<AlteredTotal> {
  var altered = List<AlteredTotal>()
  for branch in Branch.all {
    for account in Account.all {
      counted = postings.filter(posting => posting.branch == branch and posting.account == account)
      before = counted.sum(posting => Int(posting.cents))
      after = counted.filter(posting => posting.who != :ann).sum(posting => Int(posting.cents))
      if before == after { continue }
      position = postings.size
      altered.push(AlteredTotal { view: branch.name, total: account.name, position, before, after })
    }
  }

  altered
}

test "a refusal names all that differs at the earliest place" (periods: List<List<Posting>>) {
  var history = empty_history(), postings = List<Posting>(), expected = List<AlteredTotal>()
  for period in periods {
    history.take_snapshot()
    for posting in period { history.append(posting) }
    postings.extend(period)
    if expected.is_empty() { expected = altered_by_ann(postings) }
  }

  var named = List<AlteredTotal>()
  _ = history.erase([:ann]) catch :alters_totals(altered) {
    expect not altered.is_empty()
    named = altered
  }

  expect named.sorted_by(altered => (altered.view[..], altered.total[..])) == expected
}
