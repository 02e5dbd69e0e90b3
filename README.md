# forget
This Stet package is for a service that keeps a permanent log of events, and has promised to forget a customer who asks. You say whom each event concerns, which are its *subjects*, and what takes its place when one of them is erased. The package erases them from the log, and rebuilds the *views* that you derive from it and the *snapshots* of those views. Every event keeps its position, and an erasure is refused if it would alter a total that you've protected, such as revenue.

It's proved that a complete erasure leaves no event or snapshot marked with its subjects, that events which aren't about them don't change, and that a refused erasure changes nothing. Writing to JSON or bytes, restoring a backup and speed are only tested. [What's proved](#whats-proved) and [What's only tested](#whats-only-tested) have the details.

## Erasing a customer
Make a project with `stet new shop tool empty`. In its folder, run `stet add PATH/TO/forget acme/forget`, using any scope in place of `acme`. Put this program in src/main.stet, and then run `stet accept` and `stet run`.

```stet
import acme/forget { Erasable, History, Redaction, View }
import json { Json }

type Event = signed_up(customer: Int, email: Text) | paid(customer: Int?, cents: Int)
Event is Json { is_saved = true }  // This is only needed if you store your events.

// Say whom each event concerns, and what takes its place when they're erased.
Event is Erasable {
  Subject = Int

  fn subjects(self) -> List<Int> {
    match self {
      :signed_up(customer, _) | :paid(some(customer), _) => [customer]
      :paid(none, _) => []
    }
  }

  fn without(self, _customer: Int) -> Redaction<Event> {
    match self {
      :signed_up(_, _) => :blank
      :paid(_, cents) => :stand_in(:paid(none, cents))
    }
  }
}

// Say how a view is derived, and which of its totals must never change.
data Shop { emails: List<Text> = [], revenue: Int = 0 }

Shop is View<Event> {
  fn apply(edit self, event: Event) {
    match event {
      :signed_up(_, email) => @emails.push(email)
      :paid(_, cents) => @revenue += cents
    }
  }

  fn protected_totals(self) -> Map<Text, Int> { Map.of_pairs([("revenue", @revenue)]) }
}

fn empty_views() -> Map<Text, Shop> { Map.of_pairs([("shop", Shop {})]) }

fn main() {
  var history = History<Event, Shop>.new(empty_views())
  history.append(:signed_up(7, "ann@example.com"))
  history.append(:paid(7, 1200))
  history.take_snapshot()

  receipt = history.erase([7])  // If this fails, nothing has changed.
  if receipt.is_complete() {
    Console.print("blanked {receipt.blanked}, replaced {receipt.replaced}")
  } else {
    Console.print("still held: {receipt.held_events}")
  }

  Console.print("{history.views["shop"].emails} {history.views["shop"].revenue}")
}
```
It prints:
```
blanked [0], replaced [1]
[] 1200
```

The **receipt** lists the events that were `blanked` or `replaced` by a stand-in, the `rebuilt_snapshots` and the `changed_views`. It gives positions and your names for views and holds, but no subject or content, so you can keep it.

A **hold** keeps events as they are, as an audit or a lawsuit may require. All the other events are still erased, and the receipt lists the `held_events` and `held_snapshots` that remain. If it isn't `is_complete()`, erase again after the holds are released.

A **refusal** is `:bad_stand_in` if a stand-in still names a chosen subject, or names someone new. It's `:alters_totals` if a protected total would change, and then it names each total with its value before and after. Totals are compared at each rebuilt snapshot and at the end of the log.

demo/main.stet is a longer program, with two kinds of view, a hold and a refusal. To try one of the later examples on this page, add it to the program above, and call it from `main`.

## What's left to you
- The package believes `subjects` and `without`. It can't see a name in a field that they overlook.
- A stand-in has to keep whatever later events need. If an order is blanked, the revenue that its later shipment would have counted is lost, with no refusal.
- The history is in memory, and the package does no I/O. After an erasure, a settling or a correction, overwrite the events that it changed, the rebuilt snapshots and every view, wherever you've stored them, including backups. Delete your copies of dropped snapshots too. Freed memory isn't wiped.
- Don't go by `changed_views` to choose which views to overwrite. It compares them with `==` at the end of the log, so it misses one that held the subject only for a while, or whose Map or Set only changed its order. If any event was erased, it also lists every view that holds a NaN.
- Restoring doesn't notice a damaged file that's still valid JSON.
- When you read a receipt back, a list that's missing counts as empty. So `{}` reads as a complete receipt, and so does an unrelated object unless you use `json.decode_strict`.

## Making forgetting last
`erase` remembers nobody, so a later event or an old backup can bring its subjects back. To prevent that, record a request in the history's *register*, and then `settle` it. Nothing settles by itself, so do that after you record requests or release a hold, and now and then for late events that were stored whole.

```stet
fn handle_request() {
  var history = History<Event, Shop>.new(empty_views())
  history.append(:signed_up(8, "bob@example.com"))
  payment = history.append(:paid(8, 500))
  history.hold_events("audit", payment, payment + 1)

  history.record_request("R1", 8)  // This erases nothing yet.
  settle_and_print(edit history)
  _ = history.release_hold("audit")
  settle_and_print(edit history)

  // A late event is erased as it arrives. So store what the log holds, not the event that you gave.
  position = history.append(:paid(8, 300))
  if history.entries[position] is :stand_in(:paid(none, cents)) {
    Console.print("store an anonymous payment of {cents}")
  }

  // Withdrawing removes the id, and the protection. This shop has no backup that could bring 8 back.
  for request in history.requests() {
    if request.state is :done { _ = history.withdraw_request(request.reference) }
  }
}

fn settle_and_print(edit history: History<Event, Shop>) {
  for report in history.settle().requests {
    outcome = match report.outcome {
      :done => "done"
      :held(events) => "{events}"
      :refused(refusal) => "{refusal}"
    }

    Console.print("{report.reference} erased {report.erased}: {outcome}")
  }
}
```
It prints:
```
R1 erased [0]: [event 1 is held for audit]
R1 erased [1]: done
store an anonymous payment of 300
```

`settle` returns a **settlement**, which lists the `rebuilt_snapshots`, and has a report in `requests` for each one that was open. A report gives the `reference`, the positions `erased` for its subject, and an `outcome`. That's `:done`, or `:held` with all of their remaining events, or `:refused` with what erasing them alone would now get. Overwrite the `erased` positions whatever the outcome. A settlement gives no id or content, but a refusal names your totals and their values, so don't name a total after a subject.

Settling tries everyone together, and halves any group that's refused. It repeats that round with those who are left, until one erases nobody. So if two subjects can only be erased together, and a third is refused, the two may be parted and refused too. You can still `erase` them together. If nothing has changed since a settling, the next erases nothing and gives each open request the same outcome, even after saving and restoring.

A **late event** is one that's appended about subjects on the register, whether their requests are open or done. It's erased for all of them together. But it's stored whole, which leaves their requests open, if a hold already covers it, its stand-in is bad, or a protected total would differ from what the whole event gives. So after an `append`, store `history.entries[position]`, and not the event that you gave.

**The register keeps ids.** A request's reference and its subject's id stay there, and in whatever you save, until you withdraw it.

**A withdrawn request protects nobody, even if it was done.** Later events are stored whole, and restoring an older backup brings the subject back. So keep a request until every backup from before its subject's last erasure has been deleted, and no more late events can come.

## Correcting a mistake
`correct` puts an event in place of the one at a position, so that the history keeps no copy of the mistake. It can't add a subject, so an address that's the subject's id can't be corrected.

```stet
fn correct_address() {
  var history = History<Event, Shop>.new(empty_views())
  position = history.append(:signed_up(9, "act@example.com"))
  history.take_snapshot()

  correction = history.correct(position, :signed_up(9, "cat@example.com"))
  Console.print("rebuilt {correction.rebuilt_snapshots}, changed {correction.changed_views}")
  Console.print("{history.views["shop"].emails}")

  _ = history.correct(-1, :signed_up(9, "cat@example.com")) catch refusal {
    Console.print("{refusal}")  // Nothing has changed.
  }
}
```
It prints:
```
rebuilt [1], changed ["shop"]
["cat@example.com"]
position -1 is outside the log
```

The report is a `Correction`, which lists the `rebuilt_snapshots` and the `changed_views` as a receipt does, and gives no id or content. Nothing remembers a correction, so keep its position for restoring a backup.

A correction that can't be made changes nothing, and fails with a `CorrectionRefusal`, which is the first of these that applies:

| Refusal | Reason |
|-|-|
| `:outside_log(position)` | The position is negative, or past the last event. |
| `:held(event)` | The event is under a hold. This gives its `position` and its `holds`, as a receipt does. Until they're released, even a repeat of an earlier correction is refused. |
| `:blanked(position)` | An erasure left no event there. A stand-in can be corrected, and is still marked as a stand-in. |
| `:adds_subject(position)` | The corrected event names someone whom the one in the log doesn't, which could bring back someone who was erased. A correction may drop a subject, but then no correction can put them back. |
| `:alters_totals(totals)` | A protected total would be altered. Totals are compared and named as they are for an erasure. |

## Restoring a backup
A backup has the holds, the requests and the mistakes of its day, and settling by those would erase what now has to be kept. So **keep three things apart from your backups,** and write them again after any call that changes them:
- The holds.
- The register.
- The log's entry at each position that you've corrected. An erasure changes that too, so don't keep the event that you gave.

Then restore by these four steps, in this order.

```stet
// What's kept apart from the backups. `corrected` has the log's entry at each corrected position.
data Kept {
  holds: forget.Holds<Int>,
  register: forget.Register<Int>,
  corrected: Map<Size, forget.Entry<Event>>,
}

Kept is Json { is_saved = true }

fn kept_of(history: History<Event, Shop>, corrected_positions: [Size]) -> Kept {
  corrected = Map.of(corrected_positions, position => (position, history.entries[position]))
  Kept { holds: history.holds, register: history.to_register(), corrected }
}

fn restore_backup(
  backup: forget.Saved<Event>,
  kept: Kept,
) -> (History<Event, Shop>, forget.Settlement) {
  // 1. Restore with today's register in place of the backup's, and no holds yet.
  no_holds = forget.Holds<Int> { on_subjects: Map(), on_ranges: [] }
  saved = forget.Saved { ..backup, holds: no_holds, register: kept.register }
  var history = History.restore(empty_views(), saved)

  // 2. Make the corrections again. A hold would refuse them.
  for position, entry in kept.corrected {
    if position < history.entries.size and entry.event() is some(event) {
      _ = history.correct(position, event)
    }
  }

  // 3. Put today's holds in place.
  history = History.restore(empty_views(), forget.Saved { ..history.to_saved(), holds: kept.holds })

  // 4. Settle last, since an erasure can't be undone.
  settlement = history.settle()
  (history, settlement)
}

fn back_up_and_restore() {
  var history = History<Event, Shop>.new(empty_views())
  history.append(:signed_up(6, "dna@example.com"))
  history.append(:signed_up(7, "ann@example.com"))
  history.append(:signed_up(8, "bob@example.com"))
  history.record_request("R1", 6)
  backup = json.encode(history.to_saved())

  _ = history.withdraw_request("R1")
  _ = history.correct(0, :signed_up(6, "dan@example.com"))
  history.hold_subject("suit", 7)
  history.record_request("R1", 7)
  history.record_request("R2", 8)
  kept = json.encode(kept_of(history, [0]))

  saved = json.decode<forget.Saved<Event>>(backup)
  (restored, _) = restore_backup(saved, json.decode<Kept>(kept))
  Console.print("{restored.views["shop"].emails}")
}
```
It prints:
```
["dan@example.com", "ann@example.com"]
```

- Don't use `record_register` for this. It only adds requests, so it would leave those that were withdrawn.
- Events that came after the backup are lost, unless you've stored their entries and add them to its `entries` first. Drop the corrected positions of any that are lost, since new events will take them.
- Anyone who was erased since the backup, and isn't now on the register, comes back. Only a corrected event that has since been given a stand-in keeps what that has, though it's no longer marked as one.
- Step 2 fails if a correction would alter a protected total in the backup, and then nothing has been erased. Find out why before you go on, since settling without it could erase the event that it freed.

## Changing a saved type
To change an event, an id or a view, give its record a new `version` and an `upgrade`, as `stet doc HOW.migrate` shows. A saved history, a register, an entry, a snapshot and the holds are written with the versions of the records in them, so a later release converts each old value once.

Only the outermost type that's written decides whether there are versions. So from your first release, say `is_saved = true` in:
- The Json or Bytes line of your events, ids and views, and of any record inside them that has a line, as in `Event is Json, Bytes { is_saved = true }`. Without it, one that you store by itself isn't converted, and `stet check` refuses a new version of a type that has a line for Bytes.
- The line of any record of your own that you store with one of those five in it. An unmarked record drops the versions of all that it holds.

**What was written without versions is read as the first version.** Earlier versions of this package wrote none in a history or a register, unless it was inside a marked record of yours. If you've already given a record a new version, a file that you wrote after that would be converted a second time, so rewrite those files once, before you change the record again:
- **JSON:** nothing warns you. Declare `data AsWritten is Json { history: Saved<Event> }`, with no `is_saved`, and read the file's text as one, by putting `{"history":` before it and `}` after. That converts nothing. Then write its `history` by itself. Do the same for a register.
- **Bytes:** `stet check` refuses this version of the package. With the version that you have, read each file and write it inside a marked record of your own. Then move to this one, and run the `stet accept` with `:lost` that check prints.

Leave files from before the change as they are. But if an earlier version of this package restored one, it didn't convert its events, and whatever was saved from that history mixes old and new values. Go back to the older file, or mend those `entries` in the `Saved` yourself.

A version of this package from before the register refuses the bytes that this one saves, and drops the register from its JSON.

## A History's calls
| Call | What it does |
|-|-|
| `append(event)` | Adds an event, updates the views, and returns the event's position. |
| `erase(subjects)`, `preview(subjects)` | Erase them and return a receipt, or just give the receipt or refusal that this would. |
| `correct(position, event)` | Puts the event in place of the one that's there. |
| `events_about(subjects)`, `snapshots_about(subjects)` | Return the positions of what involves them, in order. A snapshot does if an event before it does. |
| `hold_subject(name, subject)`, `hold_events(name, start, end)` | Hold a subject's events, or those from `start` up to but not including `end`, even if they're appended later. An empty range places no hold. For one with no end, give `Size.largest()`. |
| `release_hold(name)`, `holds_on(position)` | Release the holds with a name, returning whether there were any, and list those on an event. |
| `take_snapshot()`, `drop_snapshot(position)` | Keep the views as they are now, and let them go. |
| `views_at(position)` | Returns the views after that many events. |
| `to_saved()`, `History.restore(empty_views, saved)` | Go to and from plain data, which can be written as JSON or bytes if your events can. Its register is empty if an earlier version saved none. |
| `record_request(reference, subject)` | Records a request, unless it's already there. Fails with `ReferenceTaken` if the reference is another subject's. |
| `requests()` | Lists the requests in the order recorded. Each is `:open` while any event involves its subject, and otherwise `:done`. |
| `withdraw_request(reference)` | Removes a request, and returns whether there was one. |
| `settle()` | Erases the subjects of the open requests. Those who are refused don't stop the rest. |
| `to_register()`, `record_register(register)` | Take the register out as plain data, and record one's requests after those already there. If any is refused, none is recorded, and `ReferenceTaken` names the first. |

You can read `entries`, `views`, `snapshots` and `holds` as fields. An entry, a snapshot and the holds can each be written as JSON or bytes, if your events, views or ids can. A receipt, a settlement and a correction's report always can.

## Calls that can stop your program
Three calls panic on a bad argument, so check one that comes from outside. `hold_events` needs `start <= end`, `holds_on` needs `position < history.entries.size`, and `views_at` needs `position <= history.entries.size`.

Those numbers are `Size`s, so one that's negative or over `Size.largest()`, such as `Int.max_value()`, panics too. So does building a `RangeHold` that's empty or backward, or a `Saved` whose register gives one reference to two subjects.

A panic in your own `subjects`, `without`, `apply` or `protected_totals`, such as a total that overflows, stops the call that ran it, and appending a late event runs all four. Running out of memory stops a call too. The package's own indexes, lookups and sums are proved never to panic.

## What it costs
- **Erasing** reads the log once, and replays it from the last snapshot before the first erased event. Erasing 50,000 subjects from a million events takes a fraction of a second, but erasing thousands from one event takes quadratic time. **Correcting** needs only the replay.
- **Settling** takes one erasure if nobody is refused. A thousand requests with three refusals settle in about a fifteenth of the time that erasing them one by one takes. If nearly all are refused, or they wait for each other in a chain, it takes about two to ten times as long as that, and lasting refusals are paid for at every settling. It can be quadratic for subjects who wait for each other with no event in common, or who can only be erased together.
- **Appending** never replays the log. A late event reads the range holds and copies the views, which took 16 ms beside a million addresses.
- Each call of `requests` reads the whole log, `withdraw_request` the whole register, `release_hold` all the holds, and `holds_on` all the range holds.

## What's proved
The rules below are proved for every call that returns, whatever your events' and views' functions compute. They have three limits:
- An event "involves" just those whom your `subjects` lists. No proof sees a name anywhere else in it, even in a stand-in or a corrected event.
- Totals and stand-ins come from your code, so they're checked on every call that could spoil one. What's proved is that the check stops every bad one, and no good one.
- No proof covers a view with an `equals` of its own. NaNs are covered only for one sample event and view, in erasing, settling, appending and correcting.

**Erasing**
- After a complete erasure, no event or snapshot involves a chosen subject. A receipt is incomplete only if some event still does, and those are all held.
- Each erased event becomes just the stand-in or the blank that your `without` gave. No other event changes.
- The receipt lists exactly the events that were blanked, replaced and held, the holds on each, the snapshots after an erased or a held event, and, if any event was erased, the views that `==` finds changed. Its positions are in order, with no repeats.
- An erasure is refused only for a bad stand-in or an altered total, and then changes nothing. The refusal names the first bad stand-in, or else every total that would change at the earliest place where any would.
- A preview gives the receipt or the refusal that the erasure would.

**The history**
- No call moves an event, changes one that's held, or adds a subject to one that's in the log. So no erasure or correction brings back someone who was erased.
- Erasing, settling and correcting leave every protected total as it was, at the end of the log and in each snapshot. Totals at other positions, as `views_at` gives them, may change. Repeating one at once, after it succeeded, changes no more events.
- Every view and snapshot is just what replaying the retained events into your empty views gives.
- A hold stays in force until its name is released, and a request keeps its place until it's withdrawn.
- `restore` accepts whatever `to_saved` returns, and gives back the same events, holds, snapshot positions and requests. It refuses only a snapshot that's past the end of the log.

**Requests**
- Recording is refused just when the reference is another subject's. A register is recorded whole and in order, or not at all.
- Withdrawing removes the reference, and the subject's id too unless they have another request.
- A request is listed as done exactly when no event or snapshot involves its subject.
- If the subjects of the open requests can all be erased together, settling leaves just the log that this gives. In any case, it changes an event only if one of its subjects on the register loses all of their unheld events.
- Each request that was open has a report, whose positions and outcome are true of the history as settling leaves it. The snapshots that are listed are just those after a changed event.
- A late event is stored whole just in the cases given above. Otherwise it becomes just what your `without` gave. Either way, no earlier event changes, and each protected total is what the whole event gives.

**Correcting**
- A correction puts just your event at its position, and changes no other. Its report lists exactly the later snapshots, and the views that `==` finds changed.
- It's refused just when one of the five reasons above is true, and then changes nothing. The refusal is the first that applies, with the right position, holds or totals.

The claims are beside the code. Those that span several calls are in proved.stet, which isn't meant to be imported.

## What's only tested
These are tested, but not proved:
- Anything that's written as JSON or bytes reads back, including a history that an earlier version saved and records that have a new version. The proof of saving stops at the plain data.
- The steps for restoring a backup work together.
- When settling can't erase everyone together, each erased event still becomes what your `without` gave.
- A second settling repeats each outcome word for word, and erases nothing even if the history was saved and restored in between.
- The lists of holds, views and altered totals are in order, and have no repeats.
- Each refusal's message is worded rightly, and a `SnapshotPastEnd` has the right figures.
- Erasing, settling and appending stay fast with large logs, 50,000 holds and thousands of requests.

The tests also compare the package with a plain model over generated steps, and run the examples on this page. To check it all yourself, run `stet prove --thorough` and then `stet test --thorough --scripts` in the package's folder.
