// Whom the program is asked about when an event has several subjects.
import forget { Entry, Erasable, History, Redaction }
import ./helpers { Person }
import ./unused { Unused }

// Its stand-in records whom it was asked about. Ann's guest Bob leaves with her, and there's no
// meeting without Cat.
data Meeting { people: List<Person>, asked: List<Person> = [] }

Meeting is Erasable {
  Subject = Person

  fn subjects(self) -> List<Person> { @people }

  fn without(self, subject: Person) -> Redaction<Meeting> {
    if subject == :cat { return :blank }
    people = @people.filter(person => person != subject and person != :bob)
    :stand_in(Meeting { people, asked: @asked + [subject] })
  }
}

fn erased(people: [Person], chosen: [Person]) -> Entry<Meeting> {
  var history = History<Meeting, Unused<Meeting>>.new(Map())
  history.append(Meeting { people })
  _ = history.erase(chosen)
  history.entries[0]
}

fn stand_in(people: [Person], asked: [Person]) -> Entry<Meeting> {
  :stand_in(Meeting { people, asked })
}

test "a stand-in isn't asked about someone whom it no longer names" {
  expect erased([:ann, :bob], chosen: [:ann, :bob]) == stand_in([], asked: [:ann])
}

test "an event that names someone twice is asked about them once" {
  expect erased([:bob, :ann, :bob], chosen: [:bob, :bob]) == stand_in([:ann], asked: [:bob])
}

test "an event is asked about its subjects in its own order" {
  expect erased([:bob, :ann], chosen: [:ann, :bob]) == stand_in([], asked: [:bob, :ann])
}

test "a blank for any chosen subject blanks the event, and one for another subject doesn't" {
  expect erased([:ann, :cat], chosen: [:ann, :cat]) == :blank
  expect erased([:cat, :ann], chosen: [:ann, :cat]) == :blank
  expect erased([:cat, :ann], chosen: [:ann]) == stand_in([:cat], asked: [:ann])
}
