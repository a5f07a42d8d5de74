# Notes

## Rules that must always hold
1. Nobody is forgotten. In a drill, every household is reached, assigned to exactly one caller, or
   on the door-knock list.
2. Nobody waits for a call that can't come. Following the callers up from an assigned household
   always ends at one that has been reached.
3. A replacement caller has already been reached. Every caller shares a language with those they
   have still to call, and never has more calls than they can manage. A paused household never has a
   call to make.
4. A branch moves whole, and nobody is left without a caller while a suitable one has room.
5. Silence is never recorded as safe. A household is reached only if the last report on it says so.
6. A correction, a pause, a resume or the passing of time never adds a report, changes what was
   reported, or makes anyone reached.
7. While a drill is open, a request for help from anyone who has had that call in it puts the
   household on the door-knock list, until it's found safe at the door.
8. A block leader sees everyone in the block who needs a knock, with those needing assistance first.
9. A household's details are seen only by organizers, its block's leaders and its caller. There's no
   exception for a caller in another block.
10. A `caller` that's shown is always that household's own caller, as the register has it now.
11. In a drill with a deadline, if reports stop coming, every household ends up reached or on the
    door-knock list. Nobody can keep an overdue caller from being paused by sending requests that
    are refused.
12. Nobody is paused as overdue before they're due, and a caller who reports in time never loses
    that report to a time-out. README.md has the limits.
13. Resending a report with its key changes nothing while that key lasts, once the report has been
    taken or has got 409.

## Other rules

### The register and accounts
- The service is for one association, and the register holds 5,000 households. Each has a limit of 0
  to 100 calls, and 1 to 10 languages, as lower-case codes of two or three letters. A language that's
  listed twice is stored once. A name has up to 100 characters, an address 200 and a phone 50.
- A household can be removed only between drills. Its details and accounts go, and past drills keep
  its id, status and reports.
- Removing an account or replacing its token also stops its writes that are still arriving or
  waiting. One whose transaction has begun may finish.
- The admin's account isn't listed, can't be removed, and has no token but `ADMIN_TOKEN`.

### Starting and ending a drill
- Only one drill is open at a time. The service draws its tree from the register, and organizers
  can't pin a household to a caller. Nobody calls the households that were confirmed safe.
- Nobody is notified. Callers find new calls, their deadline and any pause by reading their list.
- Ending a drill puts everyone who's still assigned on its door-knock list, as `no_caller`. It stops
  every clock, and the drill takes no more reports.

### Who calls whom
- A volunteer's limit is for the whole drill. A call that has been made stays theirs and counts, even
  if it met silence, or they're paused, or a correction leaves it with no shared language. One that's
  taken away before it's made doesn't count.
- The order of need has volunteers first, by the highest limit, then households that need assistance,
  and then the lowest ids. A paused household counts as having a limit of 0.
- Households get callers in that order, except that a volunteer who loses their caller is ahead of
  everyone else, so that their branch can move whole. In the plan, one whose language no caller
  speaks yet waits for the next round. The plan is greedy, so another tree might leave fewer without
  a caller.
- A branch that nobody can take is broken up. Its head goes on the door-knock list, and the branches
  below it are offered in turn. They get a caller again as soon as a suitable one is reached.
- Of the suitable callers, the one chosen speaks the fewest languages, then isn't down to the last of
  three or more calls, then is in the same block, then is nearest the top, then has the fewest calls,
  then has the lowest id. Among last calls, the one furthest from the top is used first, and then
  the one in the same block, with the fewest calls, and with the lowest id.
- How near the top a household is goes by the plan. One that had no place in the plan, because it
  got no caller there or was registered later, counts as being at the top when a caller is chosen.

### Reports
- A household that answers but isn't safe is reported as `needs_help`. Its branch is handed over, as
  a silent household's is. A silent household isn't given to another caller, and stays on the
  door-knock list until it's reported safe.
- A caller may report their calls before they have been reached. That doesn't mark them as reached.
- A caller may report again on any call that they made, as when the household rings back. The last
  report stands, but for rule 7. So a caller's later `safe` outranks silence at the door, since
  people who are out answer their phones.
- A former caller may report only `needs_help`. It has the effect of one at the door, but names them,
  and adds nothing to their list or their count. One who gets the call back is its caller again.
  Calls that were taken away by a build that didn't store former callers aren't known.
- A leader may report on any household in their block, whatever its status.

### Corrections and pauses
- A household that's registered during a drill joins it, and a correction to one counts at once.
- A correction first takes away each unmade call, to or from that household, that has no shared
  language. If it's still over its limit, it loses just enough more, from the end of the order of
  need. A limit below the calls already made is 409 `drill_open`, and no part of the change is saved.
- A correction or a pause takes away all the calls that it must before any is handed over. Their
  households are then treated like any others that lose a caller.
- Any household can be paused, whatever its status. A pause is for one drill, and stays on record
  when that ends. Only resuming lifts it, and calls that went to others stay there. A second pause
  changes nothing, not even `overdue` to `asked`, and nor does resuming a household that isn't paused.
- Whoever may not pause or resume a household gets 403, whether or not it or the drill exists. An
  ended drill's 409 comes before an unknown household's 404.

### Deadlines
- A caller's clock runs just while they're reached and have an unmade call, and they're due
  `call_seconds` after it starts. If one change takes their last unmade call and hands them another,
  it runs on. Times are the database's, so every copy of the service agrees.
- A clock restarts only when one of that caller's unmade calls is reported in their name, or when
  `call_seconds` is set to a different value. It runs from when that change or a hand-over is made,
  and not from when the request arrived.
- A caller whose time runs out is paused within 5 seconds, counted from when the writes that came
  before are done, or from when the service starts. Until then a late report is taken as usual, and
  may still restart their clock. All who are due in one time-out are paused together, before any of
  their calls is handed over.

### What people see
- The door-knock list has those who asked for help first, then those registered as needing
  assistance, then the rest. In each group, a silent household is before one with no caller.
- A caller sees a household's name, phone, languages and status, and only while the drill is open.
  The calls still to be made are first, and then those who need assistance, so the order can show that.
- A drill's lists still show each household's `caller` after it has ended, but never a former caller.
- A leader learns of another block only what the calls between blocks show: the id of a household's
  caller, how many calls a household has, and whether it has a caller. So they can sometimes tell
  that someone elsewhere went silent or was paused, or from a `due_at` when a call was made. Ids are
  given out in order, so their gaps also hint at the register's size.

### Load and damage
- Each copy of the service takes writes to the register and to drills one at a time, in the order
  that they arrived whole. One that's waiting is carried out even if its client hangs up, and gets
  503 after 45 seconds. Writes to accounts and blocks don't wait for those, and no account has a rate
  limit.
- If another program damages a saved tree, its lists can still be read. But reports, pauses and
  changes to the drill get 500, changes to the register get 409, and nobody times out, until someone
  repairs the rows. Changing a household's languages or limit is such a repair, if the only damage is
  calls that don't fit those.
