// What settling reports, and when that's true.

part of forget

// Like a receipt, this names no subject and quotes no event.
pub data Settlement {
  // One for each request that was open, in the order recorded.
  requests: List<RequestReport>,
  rebuilt_snapshots: List<Size>,
}

pub data RequestReport {
  reference: Text,
  // The events that involved the subject and no longer do, whoever they were erased for.
  erased: List<Size>,
  outcome: RequestOutcome,
}

// What's true of a request once the whole call is over.
pub type RequestOutcome =
  | done
  // These are all of the subject's remaining events.
  | held(List<HeldEvent>)
  // Erasing the subject alone would be refused in this way.
  | refused(Refusal)

// `events_before` has the backlog's events from before anything was erased.
fn History.report_requests(
  self,
  events_before: Map<Event.Subject, List<Size>>,
  backlog: Backlog<Event.Subject>,
  refusals: Map<Event.Subject, Refusal>,
  before: ProofOnly<History<Event, State>>,
) -> List<RequestReport> {
  spec open = @register.requests.filter(request => before.involves(request.subject))
  proved require identical(@register, before.register)
  proved require before.lists_open_positions(events_before, before.entries.size)
  proved require @has_backlog(backlog) and @lists_refusals(refusals)
  claim result.size == open.size
  claim every index, request in open { @is_true_report(result[index], request, before) }

  prove every request in @register.requests {
    events_before.has(request.subject) == before.involves(request.subject)
  }

  requests = @register.requests.filter(request => events_before.has(request.subject))
  prove identical(requests, open)
  var reports = List<RequestReport>()
  for index, request in requests {
    invariant reports.size == index
    invariant every done, report in reports { @is_true_report(report, requests[done], before) }

    left = backlog.events.get(request.subject) else []
    erased = difference(events_before[request.subject], left)
    outcome = @outcome_for(request.subject, backlog, refusals)
    reports.push(RequestReport { reference: request.reference, erased, outcome })
  }

  reports
}

fn difference(positions: [Size], left_out: [Size]) -> List<Size> {
  claim if is_increasing(positions) { is_increasing(result) }
  claim every position: Size {
    result.has(position) == (positions.has(position) and not left_out.has(position))
  }

  unwanted = Set.of(left_out)
  positions.filter(position => not unwanted.has(position))
}

fn History.outcome_for(
  self,
  subject: Event.Subject,
  backlog: Backlog<Event.Subject>,
  refusals: Map<Event.Subject, Refusal>,
) -> RequestOutcome {
  proved require @register.subjects.has(subject)
  proved require @has_backlog(backlog) and @lists_refusals(refusals)
  claim @has_outcome(subject, result)

  left = backlog.events.get(subject) else return :done
  prove @names_at(left[0], subject)
  if refusals.get(subject) is some(refusal) { return :refused(refusal) }
  :held(left.map(position => HeldEvent { position, holds: backlog.holds[position] }))
}

pub spec fn History.is_true_report(
  self,
  report: RequestReport,
  request: Request<Event.Subject>,
  before: History<Event, State>,
) -> Bool {
  report.reference == request.reference
    and @has_outcome(request.subject, report.outcome)
    and is_increasing(report.erased)
    and every position: Size {
      report.erased.has(position)
        == (before.names_at(position, request.subject) and not @names_at(position, request.subject))
    }
}

pub spec fn History.has_outcome(self, subject: Event.Subject, outcome: RequestOutcome) -> Bool {
  match outcome {
    :done => not @involves(subject)
    :held(events) =>
      @involves(subject) and @is_cleared(subject) and @lists_events_of(subject, events)
    :refused(refusal) => @involves(subject) and @refuses_alone(subject, refusal)
  }
}

// Whether these are just a subject's events, in order, each with the names of just the holds on it.
pub spec fn History.lists_events_of(self, subject: Event.Subject, events: [HeldEvent]) -> Bool {
  (every position: Size {
    @names_at(position, subject) == any held in events { held.position == position }
  })
    and every index, held in events {
      (every earlier in 0..index { events[earlier].position < held.position })
        and every name: Text { held.holds.has(name) == @is_held_by(name, held.position) }
    }
}
