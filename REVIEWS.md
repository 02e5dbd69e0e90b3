# Reviews

## 2027-01-08, at a250a5e
I found two bugs, both in settling, and none in correcting.

I tried the package from a project that imports it, and released one that uses every call. That covered odd text as ids, references and hold names; NaN and the extreme numbers in events; a saved history cut short at every byte; corrections beside holds, requests, stand-ins and old backups; a million events and a million requests; and the same requests in different orders.

### Bugs
**1. Settling takes minutes when a chain of referrals isn't in customer order.**
- Input: the shop in test/many_requests.stet, with `history_of(100_000)`, `n = 600` and `step = 277`. For each `i` in `0..n - 1`, append `:referred(i * step % n, (i + 1) * step % n)`. Append `:voucher(n, 500)`, record a request for each customer in `0..=n`, and settle. Only the voucher's holder ends up refused.
- Right answer: a few seconds at most. README.md says that a subject who is refused alone adds up to two attempts for each halving, "even if someone else's erasure then frees them", and that even with nearly all refused, settling takes about four times as long as erasing one by one. The register's ticket says that a few refusals mustn't cost a replay for each request.
- What it did: it left the right log, after 4 minutes. A randomly shuffled chain of 300 took 48 s, and one of 1,000 hadn't finished when I stopped it after 7 minutes. It takes a long chain: a bushy tree of 1,000 referrals took 3 s.

| `n`, `step` | Erasing all but the voucher's holder together | Trying each once, one by one | Settling |
|-|-|-|-|
| 300, 1 | 2 ms | 0.2 s | 0.5 s |
| 300, 127 | 2 ms | 0.2 s | 54 s |
| 600, 277 | 3 ms | 0.4 s | 240 s |

**2. Settling twice in a row can erase more the second time.**
- Input: vouchers count toward revenue and are blanked, as sign-ups are. The log is: voucher for 6 of 300, voucher for 7 of 500, voucher for 8 of -500, sign-up 9. Record R1 to R4 for 6, 7, 8 and 9. Settle, and at once settle again.
- Right answer: the second call erases nothing, as NOTES.md says under "Other rules". The owner accepted that 7 and 8 may be parted and refused, but not that the answer changes when nothing else has.
- What it did: the first call reported R4 done, and R1, R2 and R3 refused. The second blanked events 1 and 2, and reported R2 and R3 done. So two customers are told that they can't be erased, and are erased by the next call.

### For the owner to decide
I saw each of these. None breaks a stated rule, but each could hurt a user.
1. **README.md's steps for restoring a backup can erase events that are under a hold.** Save a history with sign-up 7. Then hold 7 and record R1 for 7, which settles as held. Restore the backup, give it the newer register and settle, as README.md says to. The event is blanked and R1 is done, though the hold was never released. The register carries requests but not holds, and those steps don't mention holds. Should they, or should holds travel with the register?
2. **A mistyped address can't be corrected if the address is the subject's id.** Correcting nan@example.com to ann@example.com is then refused as `:adds_subject`, though that's the ticket's own example. This bears on NOTES.md's first open question.
3. **An event that was put down to the wrong customer escapes the right one's erasure.** A payment by 9 with the memo "Ann's flat" can't be given to Ann, who is 7. It can be made nobody's, but then erasing 7 is complete and the memo stays. And if a correction drops the wrong one of two subjects, that can't be undone. This is the same open question.
4. **A correction can put erased content back in a stand-in.** After 7 is erased, their payment can be corrected to one by nobody with the memo "Ann's flat". It's saved that way, still marked as a stand-in. This bears on the third open question.
5. **A hold keeps a stranger's address in the log.** While 7 is held, their mistyped address can't be corrected, and a repeat of an earlier correction is refused too. This is the second open question.
6. **A huge amount in a correction stops the program, where a smaller one is refused.** With payments of 1200 and 300, correcting the second to `Int.max_value()` overflows in the shop's `apply`. README.md warns of that in general, but corrections come from a support form.
7. **Late events are slow beside a large view.** With README.md's list of emails holding a million addresses, each took 16 ms, so 10,000 would take over two minutes. README.md's only figure is 0.1 ms.
8. **An event with many subjects is slow to erase from.** Erasing 10,000 of a newsletter's 20,000 recipients took 1.4 s, and 25,000 of 50,000 took 9 s. README.md says that it's quadratic.
9. **Going back to an earlier version loses the register without warning,** if the history is saved as JSON. README.md says so.
