# Notes

## Rules that must always hold
1. Once my erasure is completed, no event or snapshot involves me, and erasing someone else never brings me back.
2. No event ever moves. An erasure changes only the events about its subjects, settling and erasing on arrival change only those about someone on the register, and a correction changes only its own.
3. No protected total is altered by an erasure, by settling, by erasing on arrival or by a correction. An erasure or a correction that would alter one is refused, and the total is named.
4. An erasure or a correction that's refused changes nothing.
5. An event that's under a hold is never changed. A hold stays in force until it's released by its name, even across saving and restoring.
6. Every view and snapshot is just what the retained events give, so nothing that was erased or corrected lingers in one.
7. The receipt tells the truth: it lists all that was erased and all that was held, and nothing else.
8. My erasure is refused only for a bad stand-in or an altered total. Otherwise each of my events that isn't held becomes just what the program gave for it.
9. My request stays until it's withdrawn, even across saving and restoring, and it's called done exactly when no event or snapshot involves me.
10. After settling, my request is open only because of a hold or a true refusal of my own erasure, never just because someone else's was refused.
11. Settling again, when nothing has changed, erases nothing more.
12. A history that's restored by a later release has the amounts that were saved, converted just as the program says.
13. Restoring a backup by README.md's steps erases nothing that's now held, and nobody who isn't now on the register.

## Other rules
- A protected total that a view leaves out counts as 0, so one may appear or vanish only if it's 0.
- When several of an event's subjects are erased together, it's asked about them in the order that it lists them. Its stand-in is asked only about those whom it still names.
- Blanking an event takes it from all of its subjects. To keep it for the others, give a stand-in.
- Erasing a subject who has no events succeeds with an empty receipt. That's so even if they're held, though the hold keeps their id until it's released.
- A hold on a subject covers every event about them, even when it's someone else in that event who asks to be erased.
- Holds don't cover snapshots, which are rebuilt with the held events left in, and can be dropped.
- Only the positions of snapshots are saved, and restoring replays the whole log.
- References are compared exactly, and any text will do. One that was withdrawn is free again, and goes last if it's recorded anew.
- A register may repeat a request. If it gives one reference to two subjects, `record_register` refuses it, and a saved history that holds it can't be read.
- Each of a subject's open requests gets the same positions and outcome in a settlement.
- A subject who has both held events and a refusal is reported as refused.
- A corrected event isn't a late event. If its subject has an open request, it's stored whole and waits for settling.
