// What settling reports, and when that's true.

part of forget

// Like a receipt, this names no subject and quotes no event.
pub data Settlement {
  // One for each request that was open, in the order recorded.
  requests: List<RequestReport>,
  rebuilt_snapshots: List<Size>,
}

pub data RequestReport {
  reference: Text,
  // The events that involved the subject and no longer do, whoever they were erased for.
  erased: List<Size>,
  outcome: RequestOutcome,
}

// What's true of a request once the whole call is over.
pub type RequestOutcome =
  | done
  // These are all of the subject's remaining events.
  | held(List<HeldEvent>)
  // Erasing the subject alone would be refused in this way.
  | refused(Refusal)

fn History.report_requests(
  self,
  was_open: Map<Event.Subject, List<Size>>,
  still_open: Map<Event.Subject, List<Size>>,
  refusals: Map<Event.Subject, Refusal>,
  holds: Map<Size, List<Text>>,
  before: ProofOnly<History<Event, State>>,
) -> List<RequestReport> {
  spec open = @register.requests.filter(request => before.involves(request.subject))
  proved require identical(@register, before.register)
  proved require before.lists_open_positions(was_open, before.entries.size)
  proved require @lists_open_positions(still_open, @entries.size)
  proved require @lists_holds_on_requests(holds, @entries.size)
  proved require @lists_refusals(refusals)
  claim result.size == open.size
  claim every index, request in open { @is_true_report(result[index], request, before) }

  prove every request in @register.requests {
    was_open.has(request.subject) == before.involves(request.subject)
  }

  requests = @register.requests.filter(request => was_open.has(request.subject))
  prove identical(requests, open)
  var reports = List<RequestReport>()
  for index, request in requests {
    invariant reports.size == index
    invariant every done, report in reports { @is_true_report(report, requests[done], before) }

    left = still_open.get(request.subject) else []
    erased = difference(was_open[request.subject], left)
    outcome = @outcome_for(request.subject, left, refusals, holds)
    reports.push(RequestReport { reference: request.reference, erased, outcome })
  }

  reports
}

fn difference(positions: [Size], left_out: [Size]) -> List<Size> {
  claim if is_increasing(positions) { is_increasing(result) }
  claim every position: Size {
    result.has(position) == (positions.has(position) and not left_out.has(position))
  }

  unwanted = Set.of(left_out)
  positions.filter(position => not unwanted.has(position))
}

// Takes the positions that still involve the subject.
fn History.outcome_for(
  self,
  subject: Event.Subject,
  left: [Size],
  refusals: Map<Event.Subject, Refusal>,
  holds: Map<Size, List<Text>>,
) -> RequestOutcome {
  proved require @register.subjects.has(subject) and @lists_holds_on_requests(holds, @entries.size)
  proved require is_increasing(left)
    and every position: Size { left.has(position) == @names_at(position, subject) }
  proved require if refusals.get(subject) is some(refusal) {
    @refuses_alone(subject, refusal)
  } else {
    @is_cleared(subject)
  }

  claim @has_outcome(subject, result)

  if left.is_empty() { return :done }
  prove @names_at(left[0], subject)
  if refusals.get(subject) is some(refusal) { return :refused(refusal) }
  :held(left.map(position => HeldEvent { position, holds: holds[position] }))
}

pub spec fn History.is_true_report(
  self,
  report: RequestReport,
  request: Request<Event.Subject>,
  before: History<Event, State>,
) -> Bool {
  report.reference == request.reference
    and @has_outcome(request.subject, report.outcome)
    and is_increasing(report.erased)
    and every position: Size {
      report.erased.has(position)
        == (before.names_at(position, request.subject) and not @names_at(position, request.subject))
    }
}

pub spec fn History.has_outcome(self, subject: Event.Subject, outcome: RequestOutcome) -> Bool {
  match outcome {
    :done => not @involves(subject)
    :held(events) =>
      @involves(subject) and @is_cleared(subject) and @lists_events_of(subject, events)
    :refused(refusal) => @involves(subject) and @refuses_alone(subject, refusal)
  }
}

// Whether these are just a subject's events, in order, each with the names of just the holds on it.
pub spec fn History.lists_events_of(self, subject: Event.Subject, events: [HeldEvent]) -> Bool {
  (every position: Size {
    @names_at(position, subject) == any held in events { held.position == position }
  })
    and every index, held in events {
      (every earlier in 0..index { events[earlier].position < held.position })
        and every name: Text { held.holds.has(name) == @is_held_by(name, held.position) }
    }
}
