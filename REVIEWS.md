# Reviews

## 2027-01-08, at a250a5e
I found two bugs, both in settling, and none in correcting.

I tried the package from a project that imports it, and released one that uses every call. That covered odd text as ids, references and hold names; NaN and the extreme numbers in events; a saved history cut short at every byte; corrections beside holds, requests, stand-ins and old backups; a million events and a million requests; and the same requests in different orders.

### Bugs
**1. Settling takes minutes when a chain of referrals isn't in customer order.**
- Input: the shop in test/many_requests.stet, with `history_of(100_000)`, `n = 600` and `step = 277`. For each `i` in `0..n - 1`, append `:referred(i * step % n, (i + 1) * step % n)`. Append `:voucher(n, 500)`, record a request for each customer in `0..=n`, and settle. Only the voucher's holder ends up refused.
- Right answer: a few seconds at most. README.md says that a subject who is refused alone adds up to two attempts for each halving, "even if someone else's erasure then frees them", and that even with nearly all refused, settling takes about four times as long as erasing one by one. The register's ticket says that a few refusals mustn't cost a replay for each request.
- What it did: it left the right log, after 4 minutes. A randomly shuffled chain of 300 took 48 s, and one of 1,000 hadn't finished when I stopped it after 7 minutes. It takes a long chain: a bushy tree of 1,000 referrals took 3 s.

| `n`, `step` | Erasing all but the voucher's holder together | Trying each once, one by one | Settling |
|-|-|-|-|
| 300, 1 | 2 ms | 0.2 s | 0.5 s |
| 300, 127 | 2 ms | 0.2 s | 54 s |
| 600, 277 | 3 ms | 0.4 s | 240 s |

**2. Settling twice in a row can erase more the second time.**
- Input: vouchers count toward revenue and are blanked, as sign-ups are. The log is: voucher for 6 of 300, voucher for 7 of 500, voucher for 8 of -500, sign-up 9. Record R1 to R4 for 6, 7, 8 and 9. Settle, and at once settle again.
- Right answer: the second call erases nothing, as NOTES.md says under "Other rules". The owner accepted that 7 and 8 may be parted and refused, but not that the answer changes when nothing else has.
- What it did: the first call reported R4 done, and R1, R2 and R3 refused. The second blanked events 1 and 2, and reported R2 and R3 done. So two customers are told that they can't be erased, and are erased by the next call.

### For the owner to decide
I saw each of these. None breaks a stated rule, but each could hurt a user.
1. **README.md's steps for restoring a backup can erase events that are under a hold.** Save a history with sign-up 7. Then hold 7 and record R1 for 7, which settles as held. Restore the backup, give it the newer register and settle, as README.md says to. The event is blanked and R1 is done, though the hold was never released. The register carries requests but not holds, and those steps don't mention holds. Should they, or should holds travel with the register?
2. **A mistyped address can't be corrected if the address is the subject's id.** Correcting nan@example.com to ann@example.com is then refused as `:adds_subject`, though that's the ticket's own example. This bears on NOTES.md's first open question.
3. **An event that was put down to the wrong customer escapes the right one's erasure.** A payment by 9 with the memo "Ann's flat" can't be given to Ann, who is 7. It can be made nobody's, but then erasing 7 is complete and the memo stays. And if a correction drops the wrong one of two subjects, that can't be undone. This is the same open question.
4. **A correction can put erased content back in a stand-in.** After 7 is erased, their payment can be corrected to one by nobody with the memo "Ann's flat". It's saved that way, still marked as a stand-in. This bears on the third open question.
5. **A hold keeps a stranger's address in the log.** While 7 is held, their mistyped address can't be corrected, and a repeat of an earlier correction is refused too. This is the second open question.
6. **A huge amount in a correction stops the program, where a smaller one is refused.** With payments of 1200 and 300, correcting the second to `Int.max_value()` overflows in the shop's `apply`. README.md warns of that in general, but corrections come from a support form.
7. **Late events are slow beside a large view.** With README.md's list of emails holding a million addresses, each took 16 ms, so 10,000 would take over two minutes. README.md's only figure is 0.1 ms.
8. **An event with many subjects is slow to erase from.** Erasing 10,000 of a newsletter's 20,000 recipients took 1.4 s, and 25,000 of 50,000 took 9 s. README.md says that it's quadratic.
9. **Going back to an earlier version loses the register without warning,** if the history is saved as JSON. README.md says so.

## 2027-01-08, at 1063d4a
I found one more bug, in saving. The code hasn't changed since the review above, so its two are still open.

I looked where that review didn't, from projects that import the package. I changed an event's type between two releases, and upgraded from two earlier versions of the package. I released ten kinds of subject id, including records, variants, optionals and UUIDs. I also tried events and views that share `Frozen` data, 200 tasks on one history, a history with no views, hand-edited JSON, events that depend on earlier ones, backups from before a withdrawal, 100,000 snapshots, overlapping holds and a thousand lasting refusals.

### Bug
**A history that's saved as JSON is restored with wrong amounts after an event's record gets a new version.**
- Input: a shop with `type Event = signed_up(customer: Int) | paid(Payment)`, `Event is Json { is_saved = true }` and `data Payment { customer: Int?, amount: u32 }`, in dollars. Its protected revenue is the sum of the amounts.
  1. Accept and release it. Append a payment by 7 of 12, and keep `json.encode(history.to_saved())`.
  2. Change to cents as `stet doc HOW.migrate` shows: `amount` becomes an Int, and Payment gets `version = 2` and an `upgrade` that multiplies by 100. Accept and release again.
  3. Read the kept text with `json.decode<Saved<Event>>`, as the package's tests do, and restore it.
- Right answer: revenue is 1200, or else the change or the file is refused. The shop marked its events as saved and said how to convert them. In the same release, the same old event reads as 1200 by itself, with `json.decode<Event>`.
- What it did: revenue was 12, so an old payment is worth a hundredth of what was paid. `stet check`, `stet accept` and `stet release` all passed, and warned only about going back to the last release. The new release's saved histories have no version in them either, so old and new amounts can't be told apart later.
- With bytes, or with `json.decode_saved`, `stet check` refuses the same change. It says to put `is_saved = true` on the outermost saved type, which is the package's own `Saved`. A shop that wrapped `Saved` in its own `is_saved` record from the start got 1200 in both formats, but README.md doesn't say to do that.

### For the owner to decide
I saw each of these. None breaks a stated rule, but each could hurt a user.
1. **Erasing a late event can lose revenue that a later event would have counted.** Say that an order is blanked, and counts toward revenue when a later event ships it. With R1 recorded for 7, append 7's order of 500 and then its shipment: revenue is 0, and R1 is done. If R1 is recorded after those two events, it's refused, since revenue would go from 500 to 0. A plain `erase` between the two loses the 500 too. Should README.md warn that a stand-in has to keep whatever later events need?
2. **README.md's steps for a backup, taken in order, erase someone who withdrew their request.** Back up sign-up 7 with R1 open, and then withdraw R1. Restore, give the newer register, settle and withdraw again: the sign-up is blanked. And if R1 has since been reused for 8, the whole newer register is refused. Should the steps withdraw first?
3. **They don't say to repeat corrections before settling, either.** Back up a referral that names 8 and, by mistake, 9. Correct it to name only 8, and record a request for 9. After restoring and settling, 8's referral is blanked, and repeating the correction is refused as `:blanked`.
4. **Lasting refusals are paid for at every settling.** With a million events and 1,000 requests that are each refused for a voucher, settling took 88 s, and 93 s when repeated with nothing changed. With one new, harmless request it took 171 s. Trying the thousand one by one took 34 s. That's near README.md's "about four times", but it also says to settle after recording requests, and now and then.
5. **An erasure can change the past totals within a stretch that's held for an audit.** The log is: voucher for 7 of 500, payment by 8 of 100, voucher for 7 of -500. Hold the payment, and erase 7. Revenue in `views_at(2)` goes from 600 to 100. README.md says that totals between snapshots may change.
6. **Restoring doesn't notice a damaged file that's still valid JSON.** With 1200 changed to 1300, it opens with the wrong revenue, since no total is saved. With the name `register` misspelled, `json.decode` opens it with no requests.
7. **What README.md says to store can't be written by itself.** `json.encode(history.entries[position])` doesn't compile, nor does `bytes.encode` of it, or `json.encode` of a snapshot or the holds. An entry compiles inside a record of the program's own.
