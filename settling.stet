// Settling works through the open requests. It changes the history only by calling `erase`.

part of forget

// Like a receipt, this names no subject and quotes no event.
pub data Settlement {
  // One for each request that was open, in the order recorded.
  requests: List<RequestReport>,
  rebuilt_snapshots: List<Size>,
}

pub data RequestReport {
  reference: Text,
  // The events that involved the subject and no longer do, whoever they were erased for.
  erased: List<Size>,
  outcome: RequestOutcome,
}

// What's true of a request once the whole call is over.
pub type RequestOutcome =
  | done
  // These are all of the subject's remaining events.
  | held(List<HeldEvent>)
  // Erasing the subject alone would be refused in this way.
  | refused(Refusal)

// Erases the subjects of the open requests. Those who are refused don't stop the rest.
pub fn History.settle(edit self) -> Settlement {
  was_open = @open_positions()
  refusals = @erase_all_possible(was_open.keys())
  requests = @report_requests(was_open, refusals)
  first_erased = requests.filter_map(report => report.erased.first()).min()
  rebuilt_snapshots = if first_erased is some(first) { @snapshots_after(first) } else { [] }
  Settlement { requests, rebuilt_snapshots }
}

// Returns those who are left, each with the refusal that erasing them alone would now get.
fn History.erase_all_possible(
  edit self,
  take waiting: List<Event.Subject>,
) -> Map<Event.Subject, Refusal> {
  // One erasure can lift or change another's refusal, so only a round that erases nobody is final.
  while not waiting.is_empty() {
    var refusals = Map<Event.Subject, Refusal>()
    @erase_by_halves(waiting, edit refusals)
    if waiting.all(subject => refusals.has(subject)) { return refusals }
    waiting.retain(subject => refusals.has(subject))
  }

  Map()
}

// Erases a group together, or else each half of it, and notes who is refused even alone. So each of
// those costs about two attempts for each doubling of the group.
fn History.erase_by_halves(
  edit self,
  group: [Event.Subject],
  edit refusals: Map<Event.Subject, Refusal>,
) {
  require group.size > 0

  _ = @erase(group) catch refusal {
    if group is [subject] {
      refusals[subject] = refusal
    } else {
      @erase_by_halves(group[..group.size / 2], edit refusals)
      @erase_by_halves(group[group.size / 2..], edit refusals)
    }
  }
}

fn History.report_requests(
  self,
  was_open: Map<Event.Subject, List<Size>>,
  refusals: Map<Event.Subject, Refusal>,
) -> List<RequestReport> {
  still_open = @open_positions()
  holds = @holds_on_requests()
  var reports = List<RequestReport>()
  for request in @register.requests {
    positions = was_open.get(request.subject) else continue
    left = still_open.get(request.subject) else []
    kept = Set.of(left)
    erased = positions.filter(position => not kept.has(position))
    outcome = outcome_of(left, refusals.get(request.subject), holds)
    reports.push(RequestReport { reference: request.reference, erased, outcome })
  }

  reports
}

// Takes the positions that still involve a request's subject.
fn outcome_of(left: [Size], refusal: Refusal?, holds: Map<Size, List<Text>>) -> RequestOutcome {
  if left.is_empty() { return :done }
  if refusal is some(reason) { return :refused(reason) }
  :held(left.map(position => HeldEvent { position, holds: holds[position] }))
}

// Returns the position of each event about someone on the register, with the names of any holds on
// it. Calling `holds_on` for each would read all the range holds every time.
fn History.holds_on_requests(self) -> Map<Size, List<Text>> {
  var holds = Map<Size, List<Text>>(), ranges = RangeSweep(@holds.on_ranges)
  for position, entry in @entries {
    if entry.concerns_any(@register.subjects) {
      holds[position] = @with_subject_holds(position, ranges.advance_to(position))
    }
  }

  holds
}
