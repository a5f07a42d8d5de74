# Reviews

## 2027-01-07, of b8e3616

Two bugs, of which the second is slight. Times are from a release build on four cores.

### Bugs

**1. A resident can hold off every time-out, by sending reports that are refused.**
- Input: register 1,000 households in one block, each with `["ja"]` and `max_calls` 3, and give
  household 1000 a resident's account. Start a drill with `"confirmed_safe": [1], "call_seconds": 5`.
  With that resident's token, on four connections, send `POST /drills/1/callers/1000/calls` with
  `{"household_id": 1, "outcome": "safe"}` again as soon as each is answered. Each rightly gets 409
  `not_your_call`. Make no other write.
- Right answer: within 5 seconds of its `due_at`, household 1 is paused as `overdue`, and the other
  999 are on the door-knock list. NOTES.md promises those 5 seconds, and rule 10 depends on them. A
  refused report should change nothing for anyone else.
- What it did: 60 seconds after `due_at`, household 1 wasn't paused, 999 were still `assigned`, and
  the door-knock list was empty. The pause came 0.4 s after the requests stopped. So a faulty client
  that keeps retrying, or anyone with an account, can keep a waiting branch off the leaders' lists.
- A development build does the same. On 5,000 households two connections were enough, and one
  wasn't. On 200, the pause was from 8 to over 25 seconds late. On four, it was on time.

**2. A household that joins during a drill is treated as if it were at the top of the tree.**
- Input: all in one block, with `["ja"]`. Register A (`max_calls` 1) and B (2), and start a drill
  with A confirmed safe. A reports B `safe`. Register C (2), which B gets, and B reports C `safe`.
  Register D (0).
- Right answer: B calls D. B and C tie on languages, last calls and block, and NOTES.md then chooses
  the one "nearest the top". B is one call from the top, and C is two.
- What it did: gave D to C. If C is registered before the drill, the same calls give D to B. D has a
  suitable caller either way.

### For the owner to decide
Each of these was tried, and could hurt someone, though it looks deliberate.
- **Should ending a drill strand a request for help?** Once it has ended, a caller's `needs_help`
  gets 409, and so does a leader's report from the door. A request that's still open doesn't stop the
  drill from ending, and isn't on the next drill's list. If that household is then removed, it drops
  off the ended drill's list too, though `door_knock` still counts it.
- **Should a call time out only once?** It passes from one idle caller to the next, with a full
  deadline each. With ten reached volunteers who do nothing and a deadline of 2 s, a household that
  needs assistance got to the door-knock list after 25 s. At 10 minutes, that's over an hour and a
  half. Without a deadline, it waits until someone steps in.
- **Should a caller's `safe` outrank silence at the door?** A caller reports `safe`, a leader then
  reports `no_answer`, and the caller's report is sent again with no `Idempotency-Key`. The household
  is `reached` and off the list, though nobody has heard from it since the knock.
- **Should clocks run while the service is down?** After a stop that outlasted the deadline, the
  caller was paused at once, and the `safe` that they couldn't send got 409.
- **May a household ask for help for itself?** Its own account gets 409 as a caller, and 403 at the
  door. One that has been reached has to ring someone.
- **May a leader see a caller from another block?** This is NOTES.md's open question. A request for
  help from such a caller shows with no `caller`, so the leader can't ask what was heard.
- **Is a burst's limit high enough?** On a full register, 400 `needs_help` reports at once were all
  taken. Of 1,000, 327 got 503 in one run and 86 in another, and weren't saved. NOTES.md puts the
  limit at about 1,200.
- **Is a greedy plan good enough?** Take A (`ja` and `pt`, limit 1, confirmed safe), B (`pt`, 3),
  C (`ja`, 2), and D and E (`ja`, 0). A is given B, which leaves three with no caller. Giving it C
  would leave one.
- **Should `jpn` match `ja`?** Both are accepted, and a `jpn` household gets no `ja` caller.
- **Should removing a household remove a leader?** A leader's account that's tied to it goes too,
  with no warning, even if the block has no other.
- **Should a leader who asks for another block's door knocks be refused?** They get 200 and an empty
  list, which reads as if nobody there needs one.
- **May a caller tell who needs assistance?** Those households are first on their list.
- **Should a damaged tree refuse a request for help?** After one household's languages were changed
  by SQL, `needs_help` for another got 500, and so did ending the drill, until that was corrected.
- **Must every allowed register be able to start a drill?** One of 5,000 volunteers, with nine or
  ten languages each in two groups that share none, and half of them confirmed safe, got 500 at the
  3 s limit on CPU time. No real register is likely to look like that.

### Tried, with no bug found
- Odd text, nulls, repeated and unknown fields, huge ids, bad paging, and repeated keys. A missing
  or wrong token, and a resident and another block's leader on the lists that aren't theirs.
- 75 random drills, with 2,625 reports, pauses, corrections and new households. After each, the tree,
  the log, the door-knock order and every `caller` were checked against the rules, as an organizer
  and as three leaders. Ended drills were checked too, after a removal and during the next drill.
- Two copies, 24 clients and a deadline, with one copy killed four times. The rules held, and each of
  1,440 reports with a key was stored once.
- 5,000 households as a single chain, with limits of 2, 3 and 100, and with mixed languages. Eight
  drills in a row on a full register. No request took 2 s.
- Nine writes by SQL that break a rule. The database refused them all.

## 2027-01-07, of 3cbfc78

A second look at the same code, where the review above didn't go. Its two bugs are still open, so
these are numbered from 3. There are four, of which the last two are slight. Times are from a release
build on four cores. Households have `["ja"]`, and are in one block, unless it says otherwise.

### Bugs

**3. On a busy service, a report that's sent in time is refused, and its caller is paused as overdue.**
- Input: register 5,000 households, the first 400 with `max_calls` 100 and a resident's account each,
  and the rest with 0. Start a drill with those 400 confirmed safe and `"call_seconds": 20`, so that
  they share a `due_at`. Five seconds before it, each reports one of their own calls as `safe`.
- Right answer: all 400 are taken, and nobody is paused. README.md pauses a caller who "goes that long
  without reporting", and NOTES.md says that until a caller is paused "their reports are taken as
  usual". The last of these was sent 4.9 s before it was due, and 400 is well under the 1,200 at which
  NOTES.md expects refusals.
- What it did: 136 in one run, and 212 in another, got 409 `not_your_call`. Those callers were paused
  as `overdue`, and the households that they had found safe were `assigned` to others. Resuming and
  sending the report again also got 409, so the answer is lost and the call has to be made again.
- With 1,000 callers reporting 15 s early, 522 were refused. On 1,000 households, with 300 callers
  reporting 1 s early, 211 were.

**4. A refused write that's repeated with its `Idempotency-Key` is carried out, even over a silence.**
- Input: register A (`max_calls` 1) and B (0), and start a drill with A confirmed safe. A reports B
  `needs_help`. A reports B `safe` with `Idempotency-Key: k1`, which rightly gets 409 `needs_a_visit`.
  At B's door, `safe` is reported, and later `no_answer`. A's request is sent again with the same key,
  as by a phone that never got the reply.
- Right answer: the same 409, and B stays on the door-knock list. README.md says that a write that
  repeats a key "gets the first reply, unless it issues a token".
- What it did: 200 `reached`, and the door-knock list was empty, though nobody had heard from B since
  the unanswered knock. The review above asks about a report that's resent with no key. This one has
  the key that should prevent it.
- In the same way, a `DELETE /households/2` and a `POST /drills` that each got 409 during a drill were
  carried out when they were repeated after it. `stet doc IDEMPOTENCY` says that a rejected write runs
  again, so the owner may prefer to change what README.md promises.

**5. After a damaged tree is repaired by SQL, time-outs stay off for up to a minute.**
- Input: register A (`max_calls` 3) and B (0), and start a drill with A confirmed safe and
  `"call_seconds": 2`. Run `update household set languages = '{pt}' where id = 2`. After 70 s, set it
  back to `'{ja}'`. Make no write through the service.
- Right answer: A is paused within 5 s of the repair, and B is on the door-knock list. NOTES.md stops
  time-outs only "until someone repairs the rows".
- What it did: paused A 56 s after the repair. After 36 s of damage, it took 30 s. A repair by `PATCH`
  paused A at once.

**6. Between two callers who are each down to their last call, the block is ignored.**
- Input: register A in block 1 and B in block 2, each with `max_calls` 3. Then register six with 0, as
  ids 3 to 8, in blocks 1, 1, 2, 2, 2 and 1. Start a drill with A and B confirmed safe.
- Right answer: B calls 7, and A calls 8. By then both are on their last call, and both are at the
  top, so NOTES.md's rule for last calls doesn't choose between them. Its "same block" does.
- What it did: A calls 7 and B calls 8, each in the other's block. When A reported 7 as `needs_help`,
  block 2's leader got no `caller` to ask. With limits of 4, both calls stay in their blocks.
- It changed 13 of 30 random plans for 120 households in four blocks. In all, 619 calls crossed
  blocks, where the rule gives 562.

**More on bug 2.** It also affects a household that had no caller in the plan. Register A (1), B (2)
and C (2, `["pt"]`), and start from A. A reports B `safe`, C is corrected to `["ja"]`, and B reports C
`safe`. A new household is then given to C, though B is nearer the top.

### For the owner to decide
Each of these was tried.
- **Should reports be taken in turn when a drill has no deadline?** On a full register, 200 clients
  sent 2,500 reports, each waiting for its reply. Half were answered in 0.1 s, but about 20 waited
  30 s and got 503, unsaved. One of those was a `needs_help`. With a deadline, the same load had no
  refusal, and the longest wait was 10 s. With 100 clients and no deadline, it was 24 s.
- **May a caller undo any pause, and so keep a call for ever?** A resident can resume after their
  leader has paused them, and get the calls back. By pausing and resuming each second, one kept a
  household that needs assistance for four times the deadline, with no report.
- **Should `/healthz` say `ok` when nothing works?** It does with the database away, and with a
  damaged tree, when no report is taken and nobody times out.
- **Should the log still say who reported, once an account is removed?** It has only an `account_id`,
  and no route then gives that account's name.
- **Should a mistyped filter be refused?** `door-knocks?block_id=99`, with no such block, is an empty
  list. `door-knocks?block=1` and a drill's `households?block_id=2` ignore the filter.
- **Should a block be correctable?** `"1"`, `"1 "` and `"１"` are three blocks, and there's no route to
  rename or remove one.

### Tried, with no bug found
- Whole drills on 300, 1,000 and 5,000 households, with up to 200 callers at once and one call in four
  not safe. Every report that got 200 was in the final tree.
- The largest request for help, pause and correction, a new deadline, and ending a drill, each amid a
  stream of other reports on a full register, with a deadline and without. None took 5 s.
- Two copies, and 16 clients racing for a minute to start and end drills, and to add, change and
  remove households, accounts, tokens and blocks. No reply was a 5xx. A few reports' times were up to
  53 ms out of order with the log or the drill's end.
- The database away for 70 s, read-only for 70 s, and locked for 40 s. The time-out came within 2 s of
  its return. When its open connections went silent, the time-out was about 12 s late.
- `pg_dump` and a restore during a drill. An upgrade from c7fa774 during one, with that build still
  serving. A database set to Tokyo time and another date style. Stale planner statistics.
- A full register with the longest text in every field, and 30 readers of its whole door-knock list.
- 30 random plans against a model of the order in NOTES.md. They differed only by bug 6.
