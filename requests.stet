// The register remembers who has asked to be forgotten. It keeps only references and ids, and a
// request's state is read from the log, so that it can't go stale.

part of forget

// A request to forget one subject, under the program's own reference.
pub data Request<Subject> { reference: Text, subject: Subject }

// A request is open while any event involves its subject.
pub type RequestState = open | done

pub data ListedRequest<Subject> { reference: Text, subject: Subject, state: RequestState }

// The requests in the order recorded. The list has no default, so that an unrelated object can't be
// read as an empty register.
pub data Register<Subject: Key + Owned + Copy> { requests: List<Request<Subject>> }

fn Register.is_consistent(self) -> Bool {
  claim result == every request in @requests { not is_taken(request, @requests) }

  subjects = Map.of(@requests, request => (request.reference, request.subject))
  @requests.all(request => subjects.get(request.reference) == request.subject)
}

pub data ReferenceTaken { reference: Text }

ReferenceTaken is Shown {
  fn text(self) -> Text { "the reference {@reference} is taken for another subject" }
}

// The requests are indexed, so that neither recording nor appending has to read them all.
type IndexedRegister<Subject: Key + Owned + Copy> {
  // In the order recorded.
  requests: List<Request<Subject>> = [],
  by_reference: Map<Text, Subject> = Map(),
  subjects: Set<Subject> = Set(),
}
  claim has_distinct_references(@requests)
  // The indexes have just what the requests do, so a withdrawn one leaves nothing behind.
  claim every request in @requests {
    @by_reference.get(request.reference) == request.subject and @subjects.has(request.subject)
  }
  claim every reference, _ in @by_reference {
    any request in @requests { request.reference == reference }
  }
  claim every subject in @subjects {
    any request in @requests { request.subject == subject }
  }

spec fn has_distinct_references<Subject>(requests: [Request<Subject>]) -> Bool {
  every later in 0..requests.size {
    every earlier in 0..later { requests[earlier].reference != requests[later].reference }
  }
}

// Whether one of these requests has this one's reference, for another subject.
pub spec fn is_taken<Subject: Key>(
  request: Request<Subject>,
  requests: [Request<Subject>],
) -> Bool {
  any other in requests {
    other.reference == request.reference and other.subject != request.subject
  }
}

fn IndexedRegister.record(edit self, request: Request<Subject>) fails ReferenceTaken {
  claim fails == is_taken(request, old @requests)
  claim if fails taken { taken.reference == request.reference }
  claim identical(
    @requests,
    if fails or (old @requests).has(request) { old @requests } else { old @requests + [request] },
  )

  if @by_reference.get(request.reference) is some(subject) {
    if subject != request.subject { fail ReferenceTaken { reference: request.reference } }
    return
  }

  @requests.push(request)
  @by_reference[request.reference] = request.subject
  @subjects.add(request.subject)
}

fn IndexedRegister.withdraw(edit self, reference: Str) -> Bool {
  claim result == any request in old @requests { request.reference == reference }
  claim identical(@requests, (old @requests).filter(request => request.reference != reference))

  subject = @by_reference.swap_remove(reference) else return false
  @requests.retain(request => request.reference != reference)
  if not @requests.any(request => request.subject == subject) { _ = @subjects.swap_remove(subject) }
  true
}

// Records a request, unless it's already there. This erases nothing.
pub fn History.record_request(edit self, reference: Str, subject: Event.Subject)
    fails ReferenceTaken {
  spec before = old @register.requests
  spec request = Request { reference, subject }

  // It's refused just when the reference is someone else's, and the refusal names it.
  claim fails == is_taken(request, before)
  claim if fails taken { taken.reference == reference }

  // A new request goes last. One that's repeated or refused changes nothing.
  claim identical(
    @register.requests,
    if fails or before.has(request) { before } else { before + [request] },
  )

  @register.record(Request { reference, subject })
}

pub fn History.to_register(self) -> Register<Event.Subject> {
  claim identical(result.requests, @register.requests)

  Register { requests: @register.requests }
}

// Records a register's requests in order, after those already here. If any is refused, none is
// recorded.
pub fn History.record_register(edit self, register: Register<Event.Subject>) fails ReferenceTaken {
  spec before = old @register.requests
  spec given = register.requests

  claim identical(@register.requests, if fails { before } else { with_recorded(before, given) })

  // It's refused just when one of its requests would be, and names the first of those.
  claim fails == any index in 0..given.size { is_taken_at(index, before, given) }
  claim if fails taken {
    any index, request in given {
      taken.reference == request.reference
        and is_taken_at(index, before, given)
        and every earlier in 0..index { not is_taken_at(earlier, before, given) }
    }
  }

  var merged = copy @register
  for index, request in register.requests {
    invariant identical(merged.requests, with_recorded(before, given[..index]))
    invariant every earlier in 0..index { not is_taken_at(earlier, before, given) }

    merged.record(request)
  }

  @register = merged
}

// Whether a given request's reference is taken, by one of these or by one that was given earlier.
pub spec fn is_taken_at<Subject: Key>(
  index: Int,
  requests: [Request<Subject>],
  given: [Request<Subject>],
) -> Bool {
  given.get(index) is some(request)
    and (is_taken(request, requests) or is_taken(request, given[..index]))
}

// These requests, and then each of the given ones that's new.
pub spec fn with_recorded<Subject: Key>(
  requests: [Request<Subject>],
  given: [Request<Subject>],
) -> [Request<Subject>] {
  claim requests.is_prefix_of(result)
  claim every request: Request<Subject> {
    result.has(request) == (requests.has(request) or given.has(request))
  }

  claim if requests.is_empty() and has_distinct_references(given) { identical(result, given) }

  last = given.last() else return requests
  earlier = with_recorded(requests, given[..given.size - 1])
  if earlier.has(last) { earlier } else { earlier + [last] }
}

// Returns false if no request has this reference. Whatever was erased stays erased.
pub fn History.withdraw_request(edit self, reference: Str) -> Bool {
  spec before = old @register.requests

  claim result == any request in before { request.reference == reference }
  claim identical(@register.requests, before.filter(request => request.reference != reference))

  @register.withdraw(reference)
}

// Lists the requests in the order recorded. This reads the whole log to find their states.
pub fn History.requests(self) -> List<ListedRequest<Event.Subject>> {
  claim result.size == @register.requests.size
  claim every index, request in @register.requests {
    result[index].reference == request.reference
      and result[index].subject == request.subject
      and (result[index].state is :open) == @involves(request.subject)
  }

  events = @open_positions()
  @register.requests.map(request => ListedRequest {
    reference: request.reference,
    subject: request.subject,
    state: if events.has(request.subject) { :open } else { :done },
  })
}

// Returns each subject who has an open request, with the positions of their events in order.
fn History.open_positions(self) -> Map<Event.Subject, List<Size>> {
  claim @lists_open_positions(result, @entries.size)

  var events = Map<Event.Subject, List<Size>>()
  for position, entry in @entries {
    invariant @lists_open_positions(events, position)

    subjects = entry.subjects()
    for index, subject in subjects {
      invariant every who: Event.Subject {
        if events.get(who) is some(listed) { listed.size > 0 and is_increasing(listed) }
      }

      invariant every who: Event.Subject, at: Size {
        (events.get(who) is some(listed) and listed.has(at))
          == (@register.subjects.has(who)
            and ((at < position and @names_at(at, who))
              or (at == position and subjects[..index].has(who))))
      }

      if not @register.subjects.has(subject) { continue }

      // An event may name someone twice.
      edit positions = events.get_or_insert(subject, [])
      if positions.last() != position { positions.push(position) }
    }
  }

  events
}

// Whether any event involves this subject.
pub spec fn History.involves(self, subject: Event.Subject) -> Bool {
  any position in 0..@entries.size { @names_at(position, subject) }
}

pub spec fn History.names_at(self, position: Int, subject: Event.Subject) -> Bool {
  @entries.get(position) is some(entry) and entry.subjects().has(subject)
}
