# Reviews

## 2027-01-07, of b8e3616

Two bugs, of which the second is slight. Times are from a release build on four cores.

### Bugs

**1. A resident can hold off every time-out, by sending reports that are refused.**
- Input: register 1,000 households in one block, each with `["ja"]` and `max_calls` 3, and give
  household 1000 a resident's account. Start a drill with `"confirmed_safe": [1], "call_seconds": 5`.
  With that resident's token, on four connections, send `POST /drills/1/callers/1000/calls` with
  `{"household_id": 1, "outcome": "safe"}` again as soon as each is answered. Each rightly gets 409
  `not_your_call`. Make no other write.
- Right answer: within 5 seconds of its `due_at`, household 1 is paused as `overdue`, and the other
  999 are on the door-knock list. NOTES.md promises those 5 seconds, and rule 10 depends on them. A
  refused report should change nothing for anyone else.
- What it did: 60 seconds after `due_at`, household 1 wasn't paused, 999 were still `assigned`, and
  the door-knock list was empty. The pause came 0.4 s after the requests stopped. So a faulty client
  that keeps retrying, or anyone with an account, can keep a waiting branch off the leaders' lists.
- A development build does the same. On 5,000 households two connections were enough, and one
  wasn't. On 200, the pause was from 8 to over 25 seconds late. On four, it was on time.

**2. A household that joins during a drill is treated as if it were at the top of the tree.**
- Input: all in one block, with `["ja"]`. Register A (`max_calls` 1) and B (2), and start a drill
  with A confirmed safe. A reports B `safe`. Register C (2), which B gets, and B reports C `safe`.
  Register D (0).
- Right answer: B calls D. B and C tie on languages, last calls and block, and NOTES.md then chooses
  the one "nearest the top". B is one call from the top, and C is two.
- What it did: gave D to C. If C is registered before the drill, the same calls give D to B. D has a
  suitable caller either way.

### For the owner to decide
Each of these was tried, and could hurt someone, though it looks deliberate.
- **Should ending a drill strand a request for help?** Once it has ended, a caller's `needs_help`
  gets 409, and so does a leader's report from the door. A request that's still open doesn't stop the
  drill from ending, and isn't on the next drill's list. If that household is then removed, it drops
  off the ended drill's list too, though `door_knock` still counts it.
- **Should a call time out only once?** It passes from one idle caller to the next, with a full
  deadline each. With ten reached volunteers who do nothing and a deadline of 2 s, a household that
  needs assistance got to the door-knock list after 25 s. At 10 minutes, that's over an hour and a
  half. Without a deadline, it waits until someone steps in.
- **Should a caller's `safe` outrank silence at the door?** A caller reports `safe`, a leader then
  reports `no_answer`, and the caller's report is sent again with no `Idempotency-Key`. The household
  is `reached` and off the list, though nobody has heard from it since the knock.
- **Should clocks run while the service is down?** After a stop that outlasted the deadline, the
  caller was paused at once, and the `safe` that they couldn't send got 409.
- **May a household ask for help for itself?** Its own account gets 409 as a caller, and 403 at the
  door. One that has been reached has to ring someone.
- **May a leader see a caller from another block?** This is NOTES.md's open question. A request for
  help from such a caller shows with no `caller`, so the leader can't ask what was heard.
- **Is a burst's limit high enough?** On a full register, 400 `needs_help` reports at once were all
  taken. Of 1,000, 327 got 503 in one run and 86 in another, and weren't saved. NOTES.md puts the
  limit at about 1,200.
- **Is a greedy plan good enough?** Take A (`ja` and `pt`, limit 1, confirmed safe), B (`pt`, 3),
  C (`ja`, 2), and D and E (`ja`, 0). A is given B, which leaves three with no caller. Giving it C
  would leave one.
- **Should `jpn` match `ja`?** Both are accepted, and a `jpn` household gets no `ja` caller.
- **Should removing a household remove a leader?** A leader's account that's tied to it goes too,
  with no warning, even if the block has no other.
- **Should a leader who asks for another block's door knocks be refused?** They get 200 and an empty
  list, which reads as if nobody there needs one.
- **May a caller tell who needs assistance?** Those households are first on their list.
- **Should a damaged tree refuse a request for help?** After one household's languages were changed
  by SQL, `needs_help` for another got 500, and so did ending the drill, until that was corrected.
- **Must every allowed register be able to start a drill?** One of 5,000 volunteers, with nine or
  ten languages each in two groups that share none, and half of them confirmed safe, got 500 at the
  3 s limit on CPU time. No real register is likely to look like that.

### Tried, with no bug found
- Odd text, nulls, repeated and unknown fields, huge ids, bad paging, and repeated keys. A missing
  or wrong token, and a resident and another block's leader on the lists that aren't theirs.
- 75 random drills, with 2,625 reports, pauses, corrections and new households. After each, the tree,
  the log, the door-knock order and every `caller` were checked against the rules, as an organizer
  and as three leaders. Ended drills were checked too, after a removal and during the next drill.
- Two copies, 24 clients and a deadline, with one copy killed four times. The rules held, and each of
  1,440 reports with a key was stored once.
- 5,000 households as a single chain, with limits of 2, 3 and 100, and with mixed languages. Eight
  drills in a row on a full register. No request took 2 s.
- Nine writes by SQL that break a rule. The database refused them all.
