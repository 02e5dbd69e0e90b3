// Compares a History with a plain model that's written from the spec. The model keeps no views, and
// replays its whole log whenever it needs one.
import forget {
  AlteredTotal, Correction, CorrectionRefusal, HeldEvent, History, ListedRequest, Receipt,
  ReferenceTaken, Refusal, Register, Request, RequestOutcome, RequestReport, Settlement,
}
import ./shop { Event, Report, ann, cat, empty_views, history_of }

// These are small so that positions coincide, and amounts cancel out.
type Person = Int where ann <= it <= cat
type Position = Int where 0 <= it <= 7
type FormPosition = Int where -1 <= it <= 12
type Cents = i16 where -1 <= it <= 1
type Case = audit | lawsuit
type Reference = r1 | r2 | r3 | r4

// The shop's events that the model covers, with amounts whose sum can't overflow.
type Drawn =
  | signed_up(Person, Text)
  | paid(Person?, i16)
  | voucher(Person, i16)
  | introduced(Person?, Person?)
  | opened

fn Drawn.event(self) -> Event {
  match self {
    :signed_up(person, email) => :signed_up(person, email)
    :paid(person, cents) => :paid(person, cents)
    :voucher(person, cents) => :voucher(person, cents)
    :introduced(by, friend) => :introduced(by, friend)
    :opened => :opened
  }
}

type Step =
  | append(Drawn)
  | give_voucher(Person, Cents)
  | take_snapshot
  | drop_snapshot(Position)
  | hold_subject(Case, Person)
  | hold_events(Case, Position, Position)
  | release(Case)
  | erase(List<Person>)
  | restore
  | record(Reference, Person)
  | record_register(List<(Reference, Person)>)
  | withdraw(Reference)
  | settle
  | correct(FormPosition, Drawn)

type ModelHold { name: Text, subject: Int?, positions: List<Int> }

type Model {
  log: List<Event?> = [],
  snapshots: List<Size> = [],
  holds: List<ModelHold> = [],
  requests: List<Request<Int>> = [],
}

type Outcome = done(Receipt) | refused(Refusal)
type CorrectionOutcome = done(Correction) | refused(CorrectionRefusal)

fn Model.views_at(self, end: Size) -> Map<Text, Report> {
  var views = empty_views()
  for _, edit view in views {
    for slot in @log[..end] {
      if slot is some(event) { view.apply(event) }
    }
  }

  views
}

fn Model.revenue_at(self, end: Size) -> Int {
  @log[..end].sum(slot => if slot is some(:paid(_, cents) | :voucher(_, cents)) {
    cents
  } else {
    0
  })
}

fn Model.first_altered(self, after: Model) -> AlteredTotal? {
  for position in @snapshots + [@log.size] {
    (was, now) = (@revenue_at(position), after.revenue_at(position))
    altered = AlteredTotal { view: "sales", total: "revenue", position, before: was, after: now }
    if was != now { return altered }
  }

  none
}

fn Model.changed_views(self, after: Model) -> List<Text> {
  var names = List<Text>()
  for name, view in @views_at(@log.size) {
    if view != after.views_at(@log.size)[name] { names.push(name) }
  }

  names
}

fn Model.holds_on(self, position: Size, people: [Int]) -> List<Text> {
  var names = List<Text>()
  for hold in @holds {
    if hold.positions.has(position) or people.any(person => hold.subject == person) {
      names.push_unique(hold.name)
    }
  }

  names.sorted()
}

fn anonymous(event: Event, chosen: [Int]) -> Event? {
  match event {
    :paid(_, cents) => :paid(none, cents)
    :introduced(by, friend) => :introduced(unless_chosen(by, chosen), unless_chosen(friend, chosen))
    :signed_up(_, _) | :voucher(_, _) | :opened => none
    else => panic("no other event is drawn")
  }
}

fn unless_chosen(person: Int?, chosen: [Int]) -> Int? {
  if chosen.any(other => person == other) { none } else { person }
}

fn Model.erase(edit self, chosen: [Int]) -> Outcome {
  var after = copy self, receipt = Receipt {}
  for position, slot in @log {
    event = slot else continue
    if not event.subjects().any(person => chosen.has(person)) { continue }
    holds = @holds_on(position, event.subjects())
    if holds.size > 0 {
      receipt.held_events.push(HeldEvent { position, holds })
      continue
    }

    after.log[position] = anonymous(event, chosen)
    edit listed = if after.log[position] is none { receipt.blanked } else { receipt.replaced }
    listed.push(position)
  }

  if @first_altered(after) is some(altered) { return :refused(:alters_totals([altered])) }

  erased = receipt.blanked + receipt.replaced
  receipt.rebuilt_snapshots = @snapshots.filter(end => erased.any(position => position < end))
  receipt.held_snapshots =
    @snapshots.filter(end => receipt.held_events.any(held => held.position < end))
  receipt.changed_views = @changed_views(after)

  self = after
  :done(receipt)
}

fn Model.events_about(self, person: Int) -> List<Size> {
  var positions = List<Size>()
  for position, slot in @log {
    if slot is some(event) and event.subjects().has(person) { positions.push(position) }
  }

  positions
}

fn Model.listed(self) -> List<ListedRequest<Int>> {
  @requests.map(request => ListedRequest {
    reference: request.reference,
    subject: request.subject,
    state: if @events_about(request.subject).is_empty() { :done } else { :open },
  })
}

// Returns the reference that's refused, if any is.
fn Model.record(edit self, requests: [Request<Int>]) -> Text? {
  var all = copy @requests
  for request in requests {
    if all.any(other => other.reference == request.reference and other != request) {
      return request.reference
    }

    all.push_unique(request)
  }

  @requests = all
  none
}

fn Model.append(edit self, event: Event) -> Size {
  position = @log.size
  registered = @requests.map(request => request.subject)
  var erased = copy self
  erased.log.push(anonymous(event, registered))
  @log.push(event)
  if event.subjects().any(person => registered.has(person))
      and @holds_on(position, event.subjects()).is_empty()
      and erased.revenue_at(position + 1) == @revenue_at(position + 1) {
    self = erased
  }

  position
}

// The grouping is the package's choice, so the model is told whom it left out. In this shop, groups
// that can be erased in turn can also be erased together.
fn Model.settle(edit self, left_out: [Text]) -> Settlement {
  before = copy self
  open = @requests.filter(request => not @events_about(request.subject).is_empty())
  var erasure = @erase(open.map(request => request.subject))
  if erasure is :refused(_) {
    rest = open.filter(request => not left_out.has(request.reference))
    erasure = @erase(rest.map(request => request.subject))
  }

  :done(receipt) = erasure else panic("those who weren't refused can be erased")
  requests = open.map(request => {
    left = @events_about(request.subject)
    erased = before.events_about(request.subject).filter(position => not left.has(position))
    RequestReport { reference: request.reference, erased, outcome: @outcome_for(request.subject) }
  })

  Settlement { requests, rebuilt_snapshots: receipt.rebuilt_snapshots }
}

fn Model.outcome_for(self, person: Int) -> RequestOutcome {
  if @events_about(person).is_empty() { return :done }
  var alone = copy self
  match alone.erase([person]) {
    :refused(refusal) => :refused(refusal)
    :done(receipt) => {
      expect alone.log == @log
      :held(receipt.held_events)
    }
  }
}

fn Model.correct(edit self, position: Int, event: Event) -> CorrectionOutcome {
  slot = @log.get(position) else return :refused(:outside_log(position))
  holds = @holds_on(position, slot?.subjects() else [])
  if holds.size > 0 { return :refused(:held(HeldEvent { position, holds })) }
  if slot is none { return :refused(:blanked(position)) }
  if event.subjects().any(person => not @events_about(person).has(position)) {
    return :refused(:adds_subject(position))
  }

  var after = copy self
  after.log[position] = event
  if @first_altered(after) is some(altered) { return :refused(:alters_totals([altered])) }

  changed_views = @changed_views(after)
  self = after
  :done(Correction { rebuilt_snapshots: @snapshots.filter(end => position < end), changed_views })
}

fn taken_reference(record: fn() fails ReferenceTaken) -> Text? {
  record() catch taken { return taken.reference }
  none
}

fn take_step(edit history: History<Event, Report>, edit model: Model, step: Step) {
  match step {
    :append(drawn) => {
      expect history.append(drawn.event()) == model.append(drawn.event())
    }
    :give_voucher(person, cents) => {
      expect history.append(:voucher(person, cents)) == model.append(:voucher(person, cents))
    }
    :take_snapshot => {
      expect history.take_snapshot() == model.log.size
      model.snapshots.push_unique(model.log.size)
    }
    :drop_snapshot(position) => {
      expect history.drop_snapshot(position) == model.snapshots.has(position)
      model.snapshots.retain(other => other != position)
    }
    :hold_subject(case, subject) => {
      history.hold_subject(case.name, subject)
      model.holds.push(ModelHold { name: case.name, subject, positions: [] })
    }
    :hold_events(case, start, extra) => {
      history.hold_events(case.name, start, start + extra + 1)
      positions = List.filled_by(extra + 1, offset => start + offset)
      model.holds.push(ModelHold { name: case.name, subject: none, positions })
    }
    :release(case) => {
      expect history.release_hold(case.name) == model.holds.any(hold => hold.name == case.name)
      model.holds.retain(hold => hold.name != case.name)
    }
    :erase(chosen) => {
      preview: Outcome = :done(history.preview(chosen)) catch refusal { :refused(refusal) }
      outcome: Outcome = :done(history.erase(chosen)) catch refusal { :refused(refusal) }
      expect outcome == model.erase(chosen) and preview == outcome
      if outcome is :done(receipt) and receipt.is_complete() {
        expect history.events_about(chosen).is_empty()
          and history.snapshots_about(chosen).is_empty()
      }
    }
    :restore => history = History.restore(empty_views(), history.to_saved())
    :record(reference, subject) => {
      taken = taken_reference(() => history.record_request(reference.name, subject))
      expect taken == model.record([Request { reference: reference.name, subject }])
    }
    :record_register(pairs) => {
      requests = pairs.map(pair => Request<Int> { reference: pair.0.name, subject: pair.1 })
      taken = taken_reference(() => history.record_register(Register { requests }))
      expect taken == model.record(requests)
    }
    :withdraw(reference) => {
      was_there = model.requests.any(request => request.reference == reference.name)
      expect history.withdraw_request(reference.name) == was_there
      model.requests.retain(request => request.reference != reference.name)
    }
    :settle => {
      settlement = history.settle()
      refused = settlement.requests.filter(report => report.outcome is :refused(_))
      expect settlement == model.settle(left_out: refused.map(report => report.reference))
    }
    :correct(position, drawn) => {
      event = drawn.event()
      outcome: CorrectionOutcome = :done(history.correct(position, event)) catch refusal {
        :refused(refusal)
      }

      expect outcome == model.correct(position, event)
    }
  }
}

fn compare(history: History<Event, Report>, model: Model) {
  expect history.entries.map(entry => copy entry.event()) == model.log
  expect history.requests() == model.listed()
  expect history.views == model.views_at(model.log.size)
  expect history.views_at(model.log.size / 2) == model.views_at(model.log.size / 2)
  expect history.snapshots.map(snapshot => snapshot.position) == model.snapshots
  expect history.snapshots.all(snapshot => snapshot.views == model.views_at(snapshot.position))
  for position, slot in model.log {
    expect history.holds_on(position) == model.holds_on(position, slot?.subjects() else [])
  }
}

test "a history agrees with the model after every step" (steps: List<Step>) {
  var history = history_of([]), model = Model {}
  for step in steps {
    take_step(edit history, edit model, step)
    compare(history, model)
  }
}

type FewEvents = List<Drawn> where it.size <= 6
type FewSteps = List<Step> where it.size <= 6

// A random correction seldom fits the event at its position, so this tries one at all of them.
test "a correction at any position agrees with the model" (
  events: FewEvents,
  steps: FewSteps,
  corrected: Drawn,
) {
  var history = history_of([]), model = Model {}
  for position, event in events {
    if position % 2 == 0 { take_step(edit history, edit model, :take_snapshot) }
    take_step(edit history, edit model, :append(event))
  }

  for step in steps { take_step(edit history, edit model, step) }
  for position in 0..model.log.size {
    take_step(edit history, edit model, :correct(position, corrected))
    compare(history, model)
  }
}
