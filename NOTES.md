# Notes

## Open questions about the spec
- **Must old bytes open by themselves, if a record in them already had a second version?** Bytes without versions can't say which they have, any more than JSON can, so we read them as the first (rule 17). `stet check` then refuses such a shop's move to this version of the package, until it has rewritten its files as README.md says.

## Settled questions
The owner has accepted each of these.
- A hold doesn't stop the whole erasure. All that isn't held is erased, and the erasure counts as *completed* only if nothing was held.
- A protected total is compared at the end of the log, and also at each snapshot that's rebuilt.
- A snapshot is "marked as involving" a subject whenever an event before it concerns that subject, whether or not a view kept anything from that event.
- A hold on an empty range isn't refused, and holds nothing.
- A receipt lists the views that `==` finds changed at the end of the log.
- A stored receipt's missing lists are read as empty, so `{}` is a complete receipt.
- A receipt doesn't list a hold on a subject who has no events. Their erasure is complete, though the hold keeps their id until it's released.
- A settling report gives each refusal as it is, so a total that's named after a subject puts their id in the report.
- Settling doesn't search for subjects who can only be erased together. Beside a troublesome third they may be parted, and each is then refused alone.
- A correction that names someone whom the event didn't is refused, since they may have been erased. So a payment can be taken from the wrong customer, but not given to the right one.
- A held event can't be corrected until its holds are released, even to repeat an earlier correction.
- A stand-in may be corrected, and stays marked as a stand-in. A blank may not.
- The points for the owner in REVIEWS.md stay as they are, apart from the steps for restoring a backup and writing an entry, a snapshot or the holds alone.

## Rules that must always hold
1. Once my erasure is completed, no event or snapshot involves me.
2. Erasing someone else never moves an event, or changes one that doesn't concern them.
3. An erasure never alters a protected total. One that would is refused, and the total is named.
4. An erasure that's refused changes nothing.
5. An event that's under a hold is never changed.
6. Views and snapshots hold only what the retained events give, so nothing that was erased lingers in them.
7. The receipt tells the truth: it lists all that was erased and all that was held, and nothing else.
8. My erasure is refused only for a bad stand-in or an altered total. Otherwise each of my events that isn't held becomes just what the program gave for it.
9. Erasing someone else never brings me back.
10. A hold stays in force until it's released by its name, even across saving and restoring.
11. My request stays until it's withdrawn, even across saving and restoring, and it's called done exactly when no event or snapshot involves me.
12. After settling, my request is open only because of a hold or a true refusal of my own erasure, never just because someone else's was refused.
13. Neither settling nor erasing on arrival moves an event, changes one that's held or about nobody on the register, or alters a protected total.
14. After a correction, every view and snapshot is just what the corrected log gives.
15. A correction moves no event, changes no other event, and alters no protected total.
16. A correction that's refused changes nothing.
17. A history that's restored by a later release has the amounts that were saved, converted just as the program says.
18. Settling again, when nothing has changed, erases nothing more.
19. Restoring a backup by README.md's steps erases nothing that's now held, and nobody who isn't now on the register.

## Other rules
- A protected total that a view leaves out counts as 0, so one may appear or vanish only if it's 0.
- A refusal names all the totals, of every view, that differ at the earliest place where any does.
- When several of an event's subjects are erased together, it's asked about them in the order that it lists them.
- A hold on a subject covers every event about them, even when it's someone else in that event who asks to be erased.
- Holds cover events that are appended later. They don't cover snapshots, which are rebuilt with the held events left in, and can be dropped.
- A hold on an empty range isn't kept, so releasing its name returns false unless another hold has that name.
- Blanking an event takes it from all of its subjects. To keep it for the others, give a stand-in.
- Erasing a subject who has no events succeeds with an empty receipt, so an erasure is safe to repeat.
- Only the positions of snapshots are saved. Restoring replays the whole log, and refuses a position that's past its end.
- Recording a request erases nothing, and repeating it changes nothing. A reference that's taken for another subject is refused and named.
- References are compared exactly, and any text will do. One that was withdrawn is free again, and goes last if it's recorded anew.
- A late event about subjects on the register is erased for all of them or for none. It's stored whole if it's held, its stand-in is bad, or a protected total would differ from what the whole event gives.
- Each of a subject's open requests gets the same positions and outcome in a report.
- A subject who has both held events and a refusal is reported as refused.
- A register that's given to a history is recorded whole or not at all. It may repeat a request, but is refused if it gives one reference to two subjects.
- A saved history with no register opens with an empty one. One whose register gives a reference to two subjects can't be read.
- A corrected event isn't a late event. If its subject has an open request, it's stored whole and waits for settling.
- A correction that takes a subject out of their last event leaves their requests done.
