// What settling reads from the log, so that it needn't search it again for each subject.

part of forget

type Backlog<Subject: Key> {
  // Each subject whose request is open, in the log's order, with the positions of their events.
  events: Map<Subject, List<Size>>,
  // The names of the holds on each of those events that has any. No erasure changes these.
  holds: Map<Size, List<Text>>,
}

fn History.read_backlog(self) -> Backlog<Event.Subject> {
  claim @has_backlog(result) and identical(result.events, @open_positions())

  Backlog { events: @open_positions(), holds: @holds_on_requests() }
}

// Returns the position of each held event about someone on the register, with the names of the
// holds on it. Calling `holds_on` for each would read all the range holds every time.
fn History.holds_on_requests(self) -> Map<Size, List<Text>> {
  claim @lists_holds_on_requests(result, @entries.size)

  if @holds.is_empty() { return Map() }

  var holds = Map<Size, List<Text>>(), sweep = HoldSweep(@holds)
  for position, entry in @entries {
    invariant @lists_holds_on_requests(holds, position)
    invariant every earlier, _ in holds { earlier < position }

    subjects = entry.subjects()
    if not subjects.any(subject => @register.subjects.has(subject)) { continue }
    names = sweep.names_on(position, subjects)
    if not names.is_empty() { holds[position] = names }
  }

  holds
}

// Returns those on the register who have an event that isn't held, in the log's order.
fn History.waiting_subjects(self, backlog: Backlog<Event.Subject>) -> List<Event.Subject> {
  proved require @has_backlog(backlog)
  claim @lists_waiting(result)
  claim identical(result, backlog.events.keys().filter(subject => not @is_cleared(subject)))

  proof backlog_shows_who_waits(self, backlog)
  backlog.events.keys().filter(subject => backlog.has_unheld_event(subject))
}

fn Backlog.has_unheld_event(self, subject: Subject) -> Bool {
  @events.get(subject) is some(positions) and positions.any(position => not @holds.has(position))
}
