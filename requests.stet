// The register remembers who has asked to be forgotten. It keeps only references and ids, and a
// request's state is read from the log, so that it can't go stale.

part of forget

// A request to forget one subject, under the program's own reference.
pub data Request<Subject> { reference: Text, subject: Subject }

// A request is open while any event involves its subject.
pub type RequestState = open | done

pub data ListedRequest<Subject> { reference: Text, subject: Subject, state: RequestState }

pub data ReferenceTaken { reference: Text }

ReferenceTaken is Shown {
  fn text(self) -> Text { "the reference {@reference} is taken for another subject" }
}

// The requests are indexed, so that neither recording nor appending has to read them all.
type IndexedRegister<Subject: Key + Owned + Copy> {
  // In the order recorded.
  requests: List<Request<Subject>> = [],
  by_reference: Map<Text, Subject> = Map(),
  subjects: Set<Subject> = Set(),
}

fn IndexedRegister.record(edit self, request: Request<Subject>) fails ReferenceTaken {
  if @by_reference.get(request.reference) is some(subject) {
    if subject != request.subject { fail ReferenceTaken { reference: request.reference } }
    return
  }

  @requests.push(request)
  @by_reference[request.reference] = request.subject
  @subjects.add(request.subject)
}

fn IndexedRegister.withdraw(edit self, reference: Str) -> Bool {
  subject = @by_reference.swap_remove(reference) else return false
  @requests.retain(request => request.reference != reference)
  if not @requests.any(request => request.subject == subject) { _ = @subjects.swap_remove(subject) }
  true
}

// Records a request, unless it's already there. This erases nothing.
pub fn History.record_request(edit self, reference: Str, subject: Event.Subject)
    fails ReferenceTaken {
  @register.record(Request { reference, subject })
}

// Returns false if no request has this reference. Whatever was erased stays erased.
pub fn History.withdraw_request(edit self, reference: Str) -> Bool { @register.withdraw(reference) }

// Lists the requests in the order recorded. This reads the whole log to find their states.
pub fn History.requests(self) -> List<ListedRequest<Event.Subject>> {
  open = @open_positions()
  @register.requests.map(request => ListedRequest {
    reference: request.reference,
    subject: request.subject,
    state: if open.has(request.subject) { :open } else { :done },
  })
}

// Returns each subject who has an open request, with the positions of their events in order.
fn History.open_positions(self) -> Map<Event.Subject, List<Size>> {
  var open = Map<Event.Subject, List<Size>>()
  for position, entry in @entries {
    for subject in entry.subjects() {
      if not @register.subjects.has(subject) { continue }

      // An event may name someone twice.
      edit positions = open.get_or_insert(subject, [])
      if positions.last() != position { positions.push(position) }
    }
  }

  open
}
