// What a program says about its events, and how the log holds them.

part of forget

pub trait Erasable: Owned + Copy {
  // Identifies someone or something that can be forgotten, such as a customer.
  type Subject: Key + Owned + Copy

  // Everyone that this event concerns. An erasure can't find a subject who is left out.
  subjects(self) -> List<Self.Subject> uses nothing
}

// What the log holds at one position.
pub type Entry<Event: Erasable> = original(Event) | stand_in(Event) | blank

// Returns the event or its stand-in, or none if it was blanked.
pub fn Entry.event(self) -> read Event? {
  match self {
    :original(event) | :stand_in(event) => event
    :blank => none
  }
}

// The subjects that this entry is marked as involving.
pub fn Entry.subjects(self) -> List<Event.Subject> {
  if @event() is some(event) { event.subjects() } else { [] }
}

fn Entry.concerns_any(self, chosen: Set<Event.Subject>) -> Bool {
  @subjects().any(subject => chosen.has(subject))
}
