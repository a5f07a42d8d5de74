# Notes

## Open questions
None.

## Rules that must always hold
1. Nobody is forgotten. In a drill, every household is reached, assigned to exactly one caller, or
   on the door-knock list.
2. Nobody waits for a call that can't come. Following the callers up from an assigned household
   always ends at one that has been reached.
3. A replacement caller has already been reached. Every caller shares a language with those they
   have still to call, and never has more calls than they can manage.
4. Silence is never recorded as safe. A household is reached only if the last report on it says so.
5. A branch moves whole, and nobody is left without a caller while a suitable one has room. A
   paused household isn't suitable.
6. A block leader sees everyone in the block who needs a knock, with those needing assistance first.
7. A household's details are seen only by organizers, its block's leaders and its caller. There's no
   exception for a caller in another block.
8. A correction to the register never changes what was reported, or makes anyone reached.
9. While a drill is open, a request for help from anyone who has had that call in it puts the
   household on the door-knock list, until it's found safe at the door.
10. In a drill with a deadline, if reports stop coming, every household ends up reached or on the
    door-knock list.
11. A paused household never has a call to make, and nobody is paused as overdue before they're due.
12. Pausing, resuming and the passing of time never add a report, change what was reported, or make
    anyone reached.
13. A `caller` that's shown is always that household's own caller, as the register has it now. No
    list loses, gains or reorders a household because of its `caller`.
14. Resending a report with its key changes nothing while that key lasts, once the report has been
    taken or has got 409.
15. A caller who reports in time never loses that report to a time-out. README.md has the limits.
16. Nobody can keep an overdue caller from being paused by sending requests that are refused.

## Other rules
- Only one drill is open at a time, and the service is for one association.
- The service draws the tree when a drill starts, from the blocks, languages and limits on record.
  Organizers can't pin a household to a caller.
- Nobody calls the top of the tree. The organizer who starts a drill names the households that they
  have just confirmed to be safe, and the calls spread from those.
- A volunteer's limit is for the whole drill, so a finished call makes no room for another, even if
  it met silence. A call that's taken away before it's made doesn't count.
- A household that answers but isn't safe is reported as `needs_help`. It doesn't count as reached,
  it goes to the top of the door-knock list, and its branch is handed over.
- A branch that nobody can take is broken up, so that its households don't wait on nobody's list.
  Its head goes on the door-knock list, and the branches below it are offered in turn. They get a
  caller again as soon as a suitable one is reached.
- Nobody is notified. Callers find new calls, their deadline and any pause by reading their list.
- Any household can be paused, whatever its status. Its unmade calls are taken away and handed over
  as after a correction, and it's given no more. Calls already made stay and count, and it may report
  on those again.
- Wherever volunteers or higher limits come first, a paused household counts as having a limit of 0.
- Only resuming lifts a pause, and calls that went to others stay there. A second pause changes
  nothing, not even `overdue` to `asked`, and nor does resuming a household that isn't paused. A pause
  is for one drill, stays on record when that ends, and leaves the register alone.
- Whoever may not pause or resume a household gets 403, whether or not it or the drill exists. An
  ended drill's 409 comes before an unknown household's 404.
- Without `call_seconds`, nothing times out. With it, a caller's clock runs just while they're
  reached and have an unmade call, and they're due that long after it starts.
- A clock restarts only when one of that caller's unmade calls is reported in their name. If one
  change takes their last unmade call and hands them another, their clock runs on.
- A caller whose time runs out is paused within 5 seconds, or within 5 seconds of the service
  starting. The time-out first waits for the writes that arrived before it was due, and then has its
  5 seconds. Until then their reports are taken as usual, so a late one may still restart their clock.
- A clock that a report restarts runs from when the report is taken, and not from when it arrived.
- All who were due by the time that a time-out goes by are paused before any of their calls is handed
  over. A clock that this starts runs from the hand-over. Times are the database's, so every copy of
  the service agrees.
- Each copy takes writes to the register and to drills one at a time, in the order that they arrived
  whole. One that's waiting is carried out even if its client hangs up, and gets 503 after 45 seconds.
  Writes to accounts and blocks don't wait for those.
- A different `call_seconds` starts every clock afresh, and lifts no pause. The same value changes
  nothing. Ending a drill stops every clock.
- Volunteers get callers first, those with the highest limit before the rest, and then households
  that need assistance. In the plan, one whose language no caller speaks yet waits for the next
  round. The plan is greedy, so another tree might leave fewer without a caller.
- A volunteer who loses their caller gets a new one before anyone else does, so that their branch
  can move whole. Any other household that loses one takes its turn with those that have none.
- Of the suitable callers, the one chosen speaks the fewest languages, then isn't down to the last of
  three or more calls, then is in the same block, then is nearest the top, then has the fewest calls,
  then has the lowest id. Among last calls, the one furthest from the top is used first, and then
  the one in the same block, with the fewest calls, and with the lowest id.
- How near the top a household is goes by the plan. One that had no place in the plan, because it
  got no caller there or was registered later, counts as being at the top when a caller is chosen.
- A caller may report their calls before they have been reached. That doesn't mark them as reached.
- A caller may report again on a household that they called, as when it rings back. The last report
  stands, except that only `safe` at the door clears `needs_help`. So a caller's later `safe`
  outranks silence at the door, since people who are out answer their phones.
- A former caller may report only `needs_help`. It has the effect of one at the door, but names them,
  and adds nothing to their list or their count. One who gets the call back is its caller again.
  Calls that were taken away by a build that didn't store former callers aren't known.
- A silent household isn't given to another caller. It stays on the door-knock list until it's
  reported safe.
- A leader may report on any household in their block, whatever its status.
- The door-knock list has those who asked for help first, then those registered as needing
  assistance, then the rest. In each group, a silent household is before one with no caller.
- A caller sees a household's name, phone, languages and status, and only while the drill is open.
  The calls still to be made are first, and then those who need assistance, so the order can show that.
- A drill's households and its door-knock list show the caller that `caller_id` names, whether or
  not the call has been made, and after the drill has ended. A former caller isn't shown, and nor is
  one who has been removed from the register.
- By rule 7, a leader is shown a `caller` only if that caller now lives in the leader's block, or is
  on the leader's own list of calls in the open drill. Otherwise it's left out, as if they had been
  removed.
- A household that's registered during a drill joins it. A change to one counts at once.
- A change of languages takes away each unmade call, to or from that household, that's left with no
  shared language. A call already made stays and counts, and its caller may still report again.
- A limit can be lowered to the number of calls already made. Below that it's 409 `drill_open`, and
  no part of the change is saved.
- A volunteer who's over their new limit, once languages are dealt with, loses just enough unmade
  calls. They keep the households with the highest limits, then those needing assistance, then the
  lowest ids.
- A correction takes all of those calls away first. Their households are then handed over like any
  others that lose a caller, going by the register as corrected.
- A household can be removed only between drills. Its details and accounts go, and past drills keep
  its id, status and reports.
- Ending a drill puts everyone who's still assigned on its door-knock list, as `no_caller`. It takes
  no more reports.
- The register holds 5,000 households. Each has 1 to 10 languages, as lower-case codes of two or
  three letters, and a limit of 0 to 100 calls. A language that's listed twice is stored once.
- Removing an account or replacing its token also stops its writes that are still arriving or
  waiting. One whose transaction has begun may finish.
- Each report reads the whole tree, so a full register takes about 30 to 40 a second on four cores.
  Of 1,000 sent at once, none gets 503, and the last waits about 30 seconds. Nor does any of 2,400
  from 200 callers who each wait for their reply, with no deadline. A burst of more than about 1,200
  may get some 503s, which have to be sent again, and so may a smaller one on a slower or busier
  machine. No account has a rate limit.
- A leader learns of another block only what the calls between blocks show: the id of a household's
  caller, how many calls a household has, and whether it has a caller. So they can sometimes tell
  that someone elsewhere went silent or was paused, or from a `due_at` when a call was made. Ids are
  given out in order, so their gaps also hint at the register's size.
- If another program damages a saved tree, its lists can still be read. But reports, pauses and
  changes to the drill get 500, changes to the register get 409, and nobody times out, until someone
  repairs the rows. Changing a household's languages or limit is such a repair, if the only damage is
  calls that don't fit those. After another program repairs them, time-outs may take a minute to
  come back.
- The admin's account isn't listed, can't be removed, and has no token but `ADMIN_TOKEN`.
