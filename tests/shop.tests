// The small shop whose history the tests use.
import bytes { Bytes }
import forget { Erasable, History, Redaction, View }
import json { Json }
import ./helpers { Person }

pub type Event =
  | joined(who: Person, email: Text)
  | paid(who: Person?, cents: i16)
  // A tip is blanked, which is a mistake, since it counts toward a protected total.
  | tipped(who: Person, cents: i16)
  | referred(by: Person?, friend: Person?)
  | opened

Event is Json, Bytes

pub Event is Erasable {
  Subject = Person

  fn subjects(self) -> List<Person> {
    match self {
      :joined(who, _) | :tipped(who, _) => [who]
      :paid(who, _) => known([who])
      :referred(by, friend) => known([by, friend])
      :opened => []
    }
  }

  fn without(self, subject: Person) -> Redaction<Event> {
    match self {
      :joined(_, _) | :tipped(_, _) | :opened => :blank
      :paid(_, cents) => :stand_in(:paid(none, cents))
      :referred(by, friend) => :stand_in(:referred(hide(by, subject), hide(friend, subject)))
    }
  }
}

fn hide(person: Person?, subject: Person) -> Person? {
  if person == subject { none } else { person }
}

fn known(people: [Person?]) -> List<Person> { people.filter_map(person => person) }

pub type Report = sales(Int) | emails(List<Text>) | referrers(List<Person>)

pub Report is View<Event> {
  fn apply(edit self, event: Event) {
    match edit self {
      :sales(total) => if event is :paid(_, cents) | :tipped(_, cents) { total += cents }
      :emails(emails) => if event is :joined(_, email) { emails.push(email) }
      :referrers(people) => if event is :referred(some(by), _) { people.push(by) }
    }
  }

  fn protected_totals(self) -> Map<Text, Int> {
    if self is :sales(total) { Map.of_pairs([("revenue", total)]) } else { Map() }
  }
}

pub fn empty_views() -> Map<Text, Report> {
  Map.of_pairs([("sales", :sales(0)), ("emails", :emails([])), ("referrers", :referrers([]))])
}

pub fn history_of(events: [Event]) -> History<Event, Report> {
  var history = History<Event, Report>.new(empty_views())
  for event in events { history.append(event) }
  history
}
