// What a program says about its events, and how the log holds them.

part of forget

pub trait Erasable: Owned + Copy {
  // Identifies someone or something that can be forgotten, such as a customer.
  type Subject: Key + Owned + Copy

  // Everyone that this event concerns. An erasure can't find a subject who is left out.
  subjects(self) -> List<Self.Subject> uses nothing

  // Says what takes this event's place when one of its subjects is erased. If several of them are
  // erased together, the stand-in for one is asked about the next.
  without(self, subject: Self.Subject) -> Redaction<Self> uses nothing
}

// A stand-in may keep the event's other subjects, but can't name anyone new.
pub type Redaction<Event> = blank | stand_in(Event)

// What the log holds at one position.
pub type Entry<Event: Erasable> = original(Event) | stand_in(Event) | blank

// Returns the event or its stand-in, or none if it was blanked.
pub fn Entry.event(self) -> read Event? {
  claim (result is none) == (self is :blank)
  claim if self is :original(event) | :stand_in(event) {
    result is some(found) and identical(found, event)
  }

  match self {
    :original(event) | :stand_in(event) => event
    :blank => none
  }
}

// The subjects that this entry is marked as involving.
pub fn Entry.subjects(self) -> List<Event.Subject> {
  claim if @event() is some(event) {
    identical(result, event.subjects())
  } else {
    result.is_empty()
  }

  if @event() is some(event) { event.subjects() } else { [] }
}

// Whether this entry is marked as involving any of these subjects.
pub spec fn Entry.involves(self, chosen: Set<Event.Subject>) -> Bool {
  @event() is some(event) and any subject in event.subjects() { chosen.has(subject) }
}

fn Entry.concerns_any(self, chosen: Set<Event.Subject>) -> Bool {
  claim result == @involves(chosen)

  @subjects().any(subject => chosen.has(subject))
}

// Returns what takes this entry's place when the chosen subjects are erased. Returns none if the
// program's stand-in can't be used.
fn Entry.redacted(self, chosen: Set<Event.Subject>) -> Entry<Event>? {
  claim @offered(chosen) is some(entry)
    and if entry.is_anonymous(self, chosen) {
      identical(result, some(entry))
    } else {
      result is none
    }

  var event = copy @event() else return :blank
  subjects = @subjects()
  for index, subject in subjects {
    invariant identical(@offered(chosen), offered_for(event, subjects[index..], chosen))

    if not chosen.has(subject) or not event.subjects().has(subject) { continue }
    :stand_in(next) = event.without(subject) else return :blank
    event = next
  }

  // A stand-in that named someone new could bring back a subject who was erased earlier.
  named_before = Set.of(subjects)
  is_anonymous =
    event.subjects().all(subject => named_before.has(subject) and not chosen.has(subject))
  if is_anonymous { :stand_in(event) } else { none }
}

// Whether this entry names no chosen subject, and nobody whom the one that it replaces didn't.
pub spec fn Entry.is_anonymous(self, replaced: Entry<Event>, chosen: Set<Event.Subject>) -> Bool {
  every subject in @subjects() { replaced.subjects().has(subject) and not chosen.has(subject) }
}

// What the program offers in this entry's place, whether or not it's anonymous. That's none only if
// the program's own code panics.
pub spec fn Entry.offered(self, chosen: Set<Event.Subject>) -> Entry<Event>? {
  event = @event() else return :blank
  offered_for(event, event.subjects(), chosen)
}

// Asks about each of these subjects in turn, if they're chosen, until the answer is a blank.
spec fn offered_for<Event: Erasable>(
  event: Event,
  subjects: [Event.Subject],
  chosen: Set<Event.Subject>,
) -> Entry<Event>? {
  claim result is not some(:original(_))

  subject = subjects.first() else return :stand_in(event)
  if not chosen.has(subject) { return offered_for(event, subjects[1..], chosen) }
  match try answer_about(event, subject) {
    :blank => :blank
    :stand_in(next) => offered_for(next, subjects[1..], chosen)
  }
}

// Only claims call this. To a proof, its result is none if the program's code panics.
fn answer_about<Event: Erasable>(event: Event, subject: Event.Subject) -> Redaction<Event>? {
  if event.subjects().has(subject) { event.without(subject) } else { :stand_in(event) }
}
