# Notes

## Open questions about the spec
- **Does a hold stop the whole erasure?** The receipt lists both what was erased and what is held, so we erase all that isn't held. The erasure counts as *completed* only if nothing was held.
- **When is a protected total compared?** At the end of the log, and also at each snapshot that's rebuilt. Otherwise blanking a sale and its later refund would quietly change last year's closing figures.
- **When is a snapshot "marked as involving" a subject?** Whenever an event before it concerns that subject, whether or not a view kept anything from that event.
- **Should a hold on an empty range be refused?** It holds nothing, so that "hold the whole log" works on an empty one. But a caller who takes `end` to be included, and gives `(5, 5)` for event 5, gets no warning.
- **Which views are "involved" in an erasure?** The receipt lists those that `==` finds changed at the end of the log. It could list every view whenever an event is erased, which says less, but misses none whose stored copies need overwriting.
- **Should a stored receipt with missing lists be refused?** They're read as empty, so `{}` is a complete receipt. Requiring them would break programs that write `Receipt {}`, and change a saved type.
- **Should a receipt list a hold on a subject who has no events?** It lists only held events, so their erasure is complete, though the hold keeps their id until it's released.

## Rules that must always hold
1. Once my erasure is completed, no event or snapshot involves me.
2. Erasing someone else never moves an event, or changes one that doesn't concern them.
3. An erasure never alters a protected total. One that would is refused, and the total is named.
4. An erasure that's refused changes nothing.
5. An event that's under a hold is never changed.
6. Views and snapshots hold only what the retained events give, so nothing that was erased lingers in them.
7. The receipt tells the truth: it lists all that was erased and all that was held, and nothing else.
8. My erasure is refused only for a bad stand-in or an altered total. Otherwise each of my events that isn't held becomes just what the program gave for it.
9. Erasing someone else never brings me back.
10. A hold stays in force until it's released by its name, even across saving and restoring.

## Other rules
- A protected total that a view leaves out counts as 0, so one may appear or vanish only if it's 0.
- A refusal names all the totals, of every view, that differ at the earliest place where any does.
- When several of an event's subjects are erased together, it's asked about them in the order that it lists them.
- A hold on a subject covers every event about them, even when it's someone else in that event who asks to be erased.
- Holds cover events that are appended later. They don't cover snapshots, which are rebuilt with the held events left in, and can be dropped.
- A hold on an empty range isn't kept, so releasing its name returns false unless another hold has that name.
- Blanking an event takes it from all of its subjects. To keep it for the others, give a stand-in.
- Erasing a subject who has no events succeeds with an empty receipt, so an erasure is safe to repeat.
- Only the positions of snapshots are saved. Restoring replays the whole log, and refuses a position that's past its end.
