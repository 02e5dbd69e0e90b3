# forget
A Stet package that erases people from an event log, and from the views and snapshots that were derived from it. Every event keeps its position, and an erasure that would alter a total that you've protected is refused. A register of requests keeps people forgotten when an event comes late or a backup is restored. A mistake in one event can be corrected without erasing anyone.

Add it to a project with `stet add PATH/TO/forget acme/forget`, using any scope in place of `acme`.

```stet
import acme/forget { Entry, Erasable, History, Holds, Redaction, Register, Saved, Settlement, View }
import json { Json }

type Event = signed_up(customer: Int, email: Text) | paid(customer: Int?, cents: Int)
Event is Json { is_saved = true }  // This is only needed if you store your events.

// Say whom each event concerns, and what takes its place when they're erased.
Event is Erasable {
  Subject = Int

  fn subjects(self) -> List<Int> {
    match self {
      :signed_up(customer, _) | :paid(some(customer), _) => [customer]
      :paid(none, _) => []
    }
  }

  fn without(self, _customer: Int) -> Redaction<Event> {
    match self {
      :signed_up(_, _) => :blank
      :paid(_, cents) => :stand_in(:paid(none, cents))
    }
  }
}

// Say how a view is derived, and which of its totals must never change.
data Shop { emails: List<Text> = [], revenue: Int = 0 }

Shop is View<Event> {
  fn apply(edit self, event: Event) {
    match event {
      :signed_up(_, email) => @emails.push(email)
      :paid(_, cents) => @revenue += cents
    }
  }

  fn protected_totals(self) -> Map<Text, Int> { Map.of_pairs([("revenue", @revenue)]) }
}

fn empty_views() -> Map<Text, Shop> { Map.of_pairs([("shop", Shop {})]) }

fn main() {
  var history = History<Event, Shop>.new(empty_views())
  history.append(:signed_up(7, "ann@example.com"))
  history.append(:paid(7, 1200))
  history.take_snapshot()

  receipt = history.erase([7])  // If this fails, nothing has changed.
  if receipt.is_complete() {
    Console.print("blanked {receipt.blanked}, replaced {receipt.replaced}")
  } else {
    Console.print("still held: {receipt.held_events}")
  }

  Console.print("{history.views["shop"].emails} {history.views["shop"].revenue}")

  // These are in the next three sections.
  handle_request(edit history)
  correct_address(edit history)
  back_up_and_restore()
}
```
It begins by printing:
```
blanked [0], replaced [1]
[] 1200
```
demo/main.stet is a longer program, with two kinds of view, a hold and a refusal.

## A request from start to end
`erase` remembers nobody. To make forgetting last, record a request and settle it.

```stet
fn handle_request(edit history: History<Event, Shop>) {
  history.append(:signed_up(8, "bob@example.com"))
  payment = history.append(:paid(8, 500))
  history.hold_events("audit", payment, payment + 1)

  history.record_request("R1", 8)  // This erases nothing yet.
  settle_and_print(edit history)
  _ = history.release_hold("audit")
  settle_and_print(edit history)

  // A late event is erased as it arrives. So store what the log holds, not the event that you gave.
  position = history.append(:paid(8, 300))
  if history.entries[position] is :stand_in(:paid(none, cents)) {
    Console.print("store an anonymous payment of {cents}")
  }

  // Withdrawing removes the id, and the protection. This shop has no backup that could bring 8 back.
  for request in history.requests() {
    if request.state is :done { _ = history.withdraw_request(request.reference) }
  }
}

fn settle_and_print(edit history: History<Event, Shop>) {
  for report in history.settle().requests {
    outcome = match report.outcome {
      :done => "done"
      :held(events) => "{events}"
      :refused(refusal) => "{refusal}"
    }

    Console.print("{report.reference} erased {report.erased}: {outcome}")
  }
}
```
It prints:
```
R1 erased [2]: [event 3 is held for audit]
R1 erased [3]: done
store an anonymous payment of 300
```

**The register keeps ids.** A request's reference and its subject's id stay there, and in whatever you save, even when it's done. They go only when you withdraw it.

**A withdrawn request protects nobody, even if it was done.** Later events are stored whole, and restoring an older backup brings the subject back. So keep a request until every backup from before its subject's last erasure has been deleted, and no more late events can come.

## Correcting a mistake
`correct` puts an event in place of the one at a position, so that the history keeps no copy of the mistake.

```stet
fn correct_address(edit history: History<Event, Shop>) {
  position = history.append(:signed_up(9, "act@example.com"))
  history.take_snapshot()

  correction = history.correct(position, :signed_up(9, "cat@example.com"))
  Console.print("rebuilt {correction.rebuilt_snapshots}, changed {correction.changed_views}")
  Console.print("{history.views["shop"].emails}")

  _ = history.correct(-1, :signed_up(9, "cat@example.com")) catch refusal {
    Console.print("{refusal}")  // Nothing has changed.
  }
}
```
It prints:
```
rebuilt [6], changed ["shop"]
["cat@example.com"]
position -1 is outside the log
```

The report is a `Correction`, which lists the `rebuilt_snapshots` and the `changed_views` as a receipt does. It gives no id or content, and can be written as JSON or bytes. A correction is safe to repeat.

One that can't be made changes nothing, and fails with a `CorrectionRefusal`, which is the first of these that applies:

| Refusal | Reason |
|-|-|
| `:outside_log(position)` | The position is negative, or past the last event. |
| `:held(event)` | The event is under a hold. This gives its `position` and its `holds`, as a receipt does. Until they're released, even a repeat of an earlier correction is refused. |
| `:blanked(position)` | An erasure left no event there. A stand-in can be corrected, and is still marked as a stand-in. |
| `:adds_subject(position)` | The corrected event names someone whom the one in the log doesn't, which could bring back someone who was erased. A correction may drop a subject, but then no correction can put them back. So an address that's the subject's id can't be corrected. |
| `:alters_totals(totals)` | A protected total would be altered. Totals are compared and named as they are for an erasure. |

## Restoring a backup
A backup has the holds, the requests and the mistakes of its day, and settling by those would erase what now has to be kept. So **keep three things apart from your backups,** and write them again after any call that changes them:
- The holds.
- The register.
- The log's entry at each position that you've corrected. An erasure changes that too, so don't keep the event that you gave.

Then restore by these four steps, in this order.

```stet
// What's kept apart from the backups. `corrected` has the log's entry at each corrected position.
data Kept { holds: Holds<Int>, register: Register<Int>, corrected: Map<Size, Entry<Event>> }
Kept is Json { is_saved = true }

fn kept_of(history: History<Event, Shop>, corrected_positions: [Size]) -> Kept {
  corrected = Map.of(corrected_positions, position => (position, history.entries[position]))
  Kept { holds: history.holds, register: history.to_register(), corrected }
}

fn restore_backup(backup: Saved<Event>, kept: Kept) -> (History<Event, Shop>, Settlement) {
  // 1. Restore with today's register in place of the backup's, and no holds yet.
  no_holds = Holds<Int> { on_subjects: Map(), on_ranges: [] }
  saved = Saved { ..backup, holds: no_holds, register: kept.register }
  var history = History.restore(empty_views(), saved)

  // 2. Make the corrections again. A hold would refuse them.
  for position, entry in kept.corrected {
    if position < history.entries.size and entry.event() is some(event) {
      _ = history.correct(position, event)
    }
  }

  // 3. Put today's holds in place.
  history = History.restore(empty_views(), Saved { ..history.to_saved(), holds: kept.holds })

  // 4. Settle last, since an erasure can't be undone.
  settlement = history.settle()
  (history, settlement)
}

fn back_up_and_restore() {
  var history = History<Event, Shop>.new(empty_views())
  history.append(:signed_up(6, "dna@example.com"))
  history.append(:signed_up(7, "ann@example.com"))
  history.append(:signed_up(8, "bob@example.com"))
  history.record_request("R1", 6)
  backup = json.encode(history.to_saved())

  _ = history.withdraw_request("R1")
  _ = history.correct(0, :signed_up(6, "dan@example.com"))
  history.hold_subject("suit", 7)
  history.record_request("R1", 7)
  history.record_request("R2", 8)
  kept = json.encode(kept_of(history, [0]))

  (restored, _) = restore_backup(json.decode<Saved<Event>>(backup), json.decode<Kept>(kept))
  Console.print("{restored.views["shop"].emails}")
}
```
It prints:
```
["dan@example.com", "ann@example.com"]
```

- Don't use `record_register` for this. It only adds requests, so it would leave those that were withdrawn.
- Events that came after the backup are lost, unless you've stored their entries and add them to its `entries` first. Drop the corrected positions of any that are lost, since new events will take them.
- Anyone who was erased since the backup, and isn't now on the register, comes back. Only a corrected event that has since been given a stand-in keeps what that has, though it's no longer marked as one.
- Step 2 fails if a correction would alter a protected total in the backup, and then nothing has been erased. Find out why before you go on, since settling without it could erase the event that it freed.

## Changing a saved type
To change an event, an id or a view, give its record a new `version` and an `upgrade`, as `stet doc HOW.migrate` shows. A saved history, a register, an entry, a snapshot and the holds are written with the versions of the records in them, so a later release converts each old value once.

Only the outermost type that's written decides whether there are versions. So from your first release, say `is_saved = true` in:
- The Json or Bytes line of your events, ids and views, and of any record inside them that has a line, as in `Event is Json, Bytes { is_saved = true }`. Without it, one that you store by itself isn't converted, and `stet check` refuses a new version of a type that has a line for Bytes.
- The line of any record of your own that you store with one of those five in it. An unmarked record drops the versions of all that it holds.

**What was written without versions is read as the first version.** Earlier versions of this package wrote none in a history or a register, unless it was inside a marked record of yours. If you've already given a record a new version, a file that you wrote after that would be converted a second time, so rewrite those files once, before you change the record again:
- **JSON:** nothing warns you. Declare `data AsWritten is Json { history: Saved<Event> }`, with no `is_saved`, and read the file's text as one, by putting `{"history":` before it and `}` after. That converts nothing. Then write its `history` by itself. Do the same for a register.
- **Bytes:** `stet check` refuses this version of the package. With the version that you have, read each file and write it inside a marked record of your own. Then move to this one, and run the `stet accept` with `:lost` that check prints.

Leave files from before the change as they are. But if an earlier version of this package restored one, it didn't convert its events, and whatever was saved from that history mixes old and new values. Go back to the older file, or mend those `entries` in the `Saved` yourself.

## A History's calls
| Call | What it does |
|-|-|
| `append(event)` | Adds an event, updates the views, and returns the event's position. One about someone on the register is erased as it arrives. |
| `erase(subjects)` | Erases them from every event that isn't held, rebuilds the views and snapshots, and returns a receipt. |
| `preview(subjects)` | Gives the same receipt or refusal, and erases nothing. |
| `correct(position, event)` | Puts the event in place of the one that's there, rebuilds the views and the later snapshots, and returns a report. |
| `events_about(subjects)`, `snapshots_about(subjects)` | Return the positions of what involves them. A snapshot does if an event before it does. |
| `hold_subject(name, subject)`, `hold_events(name, start, end)` | Keep a subject's events, or those from `start` up to but not including `end`, from being erased or corrected, even if they're appended later. An empty range places no hold. For one with no end, give `Size.largest()`. |
| `release_hold(name)`, `holds_on(position)` | Release the holds with a name, returning whether there were any, and list those on an event. |
| `take_snapshot()`, `drop_snapshot(position)` | Keep the views as they are now, and let them go. |
| `views_at(position)` | Returns the views after that many events. |
| `to_saved()`, `History.restore(empty_views, saved)` | Go to and from plain data, which can be written as JSON or bytes if your events can. It includes the register, which is empty if an earlier version saved it. |
| `record_request(reference, subject)` | Records a request, unless it's already there. Fails with `ReferenceTaken` if the reference is another subject's. |
| `requests()` | Lists the requests in the order recorded. Each is `:open` while any event involves its subject, and otherwise `:done`. |
| `withdraw_request(reference)` | Removes a request, and returns whether there was one. |
| `settle()` | Erases the subjects of the open requests, and returns a settlement. Those who are refused don't stop the rest. |
| `to_register()`, `record_register(register)` | Take the register out as plain data, for JSON or bytes, and record one's requests after those already there. If any is refused, none is recorded, and `ReferenceTaken` names the first. |

You can read `entries`, `views`, `snapshots` and `holds` as fields. An entry, a snapshot and the holds can each be written as JSON or bytes, if your events, views or ids can.

A **receipt** lists the events that were `blanked` and `replaced`, the `rebuilt_snapshots`, the `changed_views`, and the `held_events` and `held_snapshots` that still involve a subject. It gives positions and your names for views and holds, but no subject or content, so you can keep it. If it isn't `is_complete()`, erase again after the holds are released.

A **refusal** is `:alters_totals`, which names each total with its value before and after, or `:bad_stand_in`, if a stand-in still names a chosen subject or names someone new. Totals are compared at each rebuilt snapshot as well as at the end of the log.

A **settlement** lists the `rebuilt_snapshots`, and its `requests` has a report for each one that was open. A report gives the `reference`, the positions `erased` for its subject, and an `outcome`: `:done`, `:held` with all of their remaining events, or `:refused` with what erasing them alone would now get. It gives no id or content, and can be written as JSON or bytes. But a refusal names your totals and their values, so don't name a total after a subject.

Settling tries everyone together, and halves any group that's refused. It repeats that round with those who are left, until one erases nobody. So if two subjects can only be erased together, and a third is refused, the two may be parted and refused too. You can still `erase` them together. If nothing has changed since a settling, the next erases nothing and gives each open request the same outcome, even after saving and restoring.

A **late event** is one that's appended about subjects on the register, open or done. It's erased for all of them together. But it's stored whole, which leaves their requests open, if a hold already covers it, its stand-in is bad, or a protected total would differ from what the whole event gives.

## What's left to you
- The package believes `subjects` and `without`. It can't see a name in a field that they overlook.
- A stand-in has to keep whatever later events need. If an order is blanked, the revenue that its later shipment would have counted is lost, with no refusal.
- Restoring doesn't notice a damaged file that's still valid JSON.
- The history is in memory, and the package does no I/O. After an erasure, overwrite the events and snapshots that the receipt lists, and every view, wherever you've stored them, including backups. Delete your copies of dropped snapshots too. Freed memory isn't wiped.
- Don't go by `changed_views` to choose which views to overwrite. It compares them with `==` at the end of the log, so it misses one that held the subject only for a while, or whose Map or Set only changed its order. If any event was erased, it also lists every view that holds a NaN.
- When you read a receipt back, a list that's missing counts as empty. So `{}` reads as a complete receipt, and so does an unrelated object unless you use `json.decode_strict`.
- After an `append`, store `history.entries[position]`, and not the event that you gave, which may have been erased.
- After settling, overwrite each report's `erased` positions whatever its outcome, the rebuilt snapshots, and every view.
- After a correction, overwrite that event, the rebuilt snapshots and every view, as you would after an erasure. Nothing remembers a correction, so keep its position for "Restoring a backup".
- Nothing settles by itself. Call `settle` after you record requests or release a hold, and now and then for late events that were stored whole.
- A plain `erase` records no request, so new events about its subjects are stored whole unless they have one.
- A version of this package from before the register refuses the bytes that this one saves, and drops the register from its JSON.

An erasure reads the whole log once, and replays it from the last snapshot before the first erased event. In test/large.stet, with a million events, 20 snapshots and 10,000 held subjects, erasing 50,000 subjects takes about a tenth of a second. Holds on ranges add little to that. But each call of `release_hold` reads all the holds, and `holds_on` all the ranges. And an event makes a new stand-in for each of its chosen subjects, so erasing thousands from one event takes quadratic time.

A correction replays the log from the last snapshot before its event, and reads the range holds once. In test/large.stet that takes about 20 ms.

Settling takes one erasure if nobody is refused. Otherwise it goes in rounds, usually two, until one erases nobody. In a round, each subject who is refused alone adds up to two attempts for each halving, and there are never more than two attempts for each subject in all. In test/many_requests.stet, a thousand requests with three refusals settle in about a fifteenth of the time that erasing them one by one takes. If nearly all are refused, each round takes about twice as long as that would, at every settling.

Between rounds, settling follows any chain of subjects who each wait for another's erasure from an event that they share, in whatever order they come. In the same script, a shuffled chain of 1,000 referrals with bad stand-ins settles in about twice the time of trying each subject once, which is under 3 s for 100,000 events. A chain that's stopped partway by a refusal, or whose links are totals, can take a third round, and up to about ten times as long as trying each once. Subjects who wait for each other with no event in common, or who can only be erased together, can still take a round for every few of them, which is quadratic.

Appending never replays the log. An event about nobody on the register costs one hash lookup for each of its subjects. A late event also reads the range holds and copies the views, which takes about 0.1 ms for a Map of 50,000 customers, and took 16 ms beside a million addresses. `requests` reads the whole log, and `withdraw_request` the whole register, so withdrawing 50,000 one by one takes about 4 s.

## Calls that can stop your program
Three calls panic on a bad argument, so check one that comes from outside.

| Call | Panics unless |
|-|-|
| `hold_events(name, start, end)` | `start <= end` |
| `holds_on(position)` | `position < history.entries.size` |
| `views_at(position)` | `position <= history.entries.size` |

Those numbers are `Size`s, so one that's negative or over `Size.largest()`, such as `Int.max_value()`, panics too. So does building a `RangeHold` that's empty or backward, or a `Saved` whose register gives one reference to two subjects.

A panic in your own `subjects`, `without`, `apply` or `protected_totals`, such as a total that overflows, stops the call that ran it, and appending a late event runs all four. Running out of memory stops a call too. The package's own indexes, lookups and sums are proved never to panic.

## What's proved
The rules below are proved for every call that returns, whatever your events' and views' functions compute. They have three limits:
- An event "involves" just those whom your `subjects` lists. No proof sees a name anywhere else in it, even in a stand-in or a corrected event.
- Totals and stand-ins come from your code, so they're checked on every call that could spoil one. What's proved is that the check stops every bad one, and no good one.
- No proof covers a view with an `equals` of its own. NaNs are covered only for one sample event and view, in erasing, settling, appending and correcting.

**Erasing**
- After a complete erasure, no event or snapshot involves a chosen subject. A receipt is incomplete only if some event still does, and those are all held.
- Each erased event becomes just the stand-in or the blank that your `without` gave. A stand-in is asked only about chosen subjects whom it still names.
- No call adds a subject to an event that's in the log, so an erasure never brings back someone who was erased earlier.
- An erasure moves no event or snapshot, and changes no event that's held or isn't about a chosen subject.
- An erasure leaves every protected total as it was, at the end of the log and in each snapshot. Totals at other positions, as `views_at` gives them, may change.
- The receipt lists exactly the events that were blanked, replaced and held, the holds on each, the snapshots that come after an erased or a held event, and the views that `==` finds changed at the end of the log. If no event was erased, it lists no view.
- Each list of positions, in a receipt or from a search, is in order and has no repeats.
- A preview gives the receipt or the refusal that the erasure would. An erasure that succeeded can be repeated at once, and then changes no event.

**Refusing**
- An erasure is refused only if a stand-in is bad or a protected total would be altered, and then it changes nothing.
- The refusal names the first bad stand-in. If there's none, it gives the earliest place where a total would change, and every total that would change there, with its values before and after.

**Holds, views and saving**
- A new history has no events, snapshots, holds or requests.
- Any stretch of the log can be held, even an empty one.
- Placing a hold, or releasing a name, leaves all the other holds in force. No other call changes the holds, and none changes a held event.
- Every view and snapshot is always just what replaying the retained events into your empty views gives.
- `restore` accepts whatever `to_saved` returns, and gives back the same events, holds, snapshot positions and requests. It refuses only a snapshot that's past the end of the log.

**The register**
- A request stays, in its place in the order, until it's withdrawn. Only `record_request` and `record_register` add one, and neither they nor withdrawing change an event.
- Recording is refused just when the reference is another subject's, and names it. A request that's repeated or refused changes nothing. A register is recorded whole and in order, or else not at all, and then its first taken reference is named.
- Withdrawing says whether there was a request, and removes its reference from the register. Its subject's id goes too, unless they have another request.
- A request is listed as done exactly when no event or snapshot involves its subject.

**Settling**
- If the subjects of the open requests can all be erased together, the log becomes just what that erasure gives. If they can't, the rules below still hold, but it's only tested that each erased event becomes what your `without` gave.
- Settling moves no event, changes none that's held or about nobody on the register, and leaves every protected total as it was, at the end of the log and in each snapshot. An event changes only if one of its subjects on the register loses all of their unheld events.
- Each request that was open has a report, in order, with just the positions that involved its subject and no longer do. The snapshots that are listed are just those after a changed event.
- Each outcome is true of the history as the call leaves it. Done means that no event involves the subject. Held lists just their remaining events, which are all held, with the holds on each. Refused gives the bad stand-in or the altered totals that stop their erasure alone.
- Settling twice in a row changes nothing the second time.

**Late events**
- An appended event is stored whole if it's about nobody on the register, it's held, its stand-in is bad or a protected total would differ. Otherwise it becomes just the stand-in or blank that your `without` gave, which names nobody on the register.
- Appending changes no earlier event, and leaves each protected total as the whole event would.

**Correcting**
- A correction puts just your event at its position, and then every view and snapshot is just what the corrected log gives.
- It moves no event or snapshot, changes no other event, and leaves every protected total as it was, at the end of the log and in each snapshot.
- It never changes a held event, or makes an event involve someone whose erasure was complete.
- It's refused just when one of the five reasons under "Correcting a mistake" is true, and then it changes nothing. The refusal is the first that applies, with the right position, holds or totals.
- The report lists exactly the snapshots after the event, in order, and the views that `==` finds changed at the end of the log.
- A correction that succeeded can be repeated at once, and then changes no event.

The claims are beside the code. Those that span several calls are in proved.stet, which isn't meant to be imported.

## What's only tested
- Writing a saved history, an entry, a snapshot, the holds, a register, a receipt, a settlement or a correction's report as JSON or bytes and reading it back, opening a history that an earlier version saved, and converting records that have a new version. The proof of saving stops at the plain data.
- The steps for restoring a backup, taken together.
- The order of the lists of holds, views and altered totals, and that they have no repeats.
- The wording of a refusal or a `ReferenceTaken`, and the figures in a `SnapshotPastEnd`.
- That a second settling repeats each open request's outcome word for word, and that it erases nothing if the history was saved and restored in between.
- The speed of settling and appending.

The tests also compare the package with a plain model over generated steps, erase and correct in a million events, time erasing and settling under 50,000 holds, release the examples above in a project of its own, and take a shop from dollars to cents in another.
