# Notes

## Open questions
SPEC.md leaves these open. Each has the answer that the program gives today.

- **Who draws the tree?** The service does, when a drill starts, from the blocks, languages and
  limits on record. Organizers can't pin a household to a caller.
- **Who calls the top of the tree?** Nobody. The organizer who starts a drill names the households
  that they have just confirmed to be safe, and the calls spread from those.
- **Does a finished call make room for another?** No. A volunteer's limit is for the whole drill,
  and a call that met silence counts. A call that's taken away before it's made doesn't.
- **What if a household answers, but isn't safe?** It's reported as `needs_help`. It doesn't count
  as reached, it goes to the top of the door-knock list, and its branch is handed over.
- **What if nobody can take a branch?** Its head goes on the door-knock list, and the branches below
  it are offered in turn. They get a caller again as soon as a suitable one is reached. So a
  silence near the top, reported before others there have been reached, can put half the register
  on the list for a while. The alternative is to keep the branch together under its waiting head.
- **May a caller report a call that has been taken from them?** No, not even `needs_help`. They get
  409, and have to tell a leader or an organizer, who can record it as a knock. The alternative is
  to take a request for help from a former caller.
- **Does a knock outrank a call?** Only for `needs_help`. A caller's late or repeated `safe` takes a
  household off the list, even after a leader has met silence at its door.
- **May the register be corrected against a call?** Not during the drill, even once the call is
  made. So a silent household's language can't be changed to one that its caller doesn't speak, and
  a volunteer can't lower their limit to give calls back.
- **How many reports may come at once?** Each reads the whole tree, so on a full register a burst of
  more than about 1,200 gets some 503s, which have to be sent again. No account has a rate limit.
- **May a leader learn anything of another block?** Only what the calls between blocks show: the id
  of a household's caller, how many calls a household has, and whether it has a caller. So a leader
  can sometimes tell that someone elsewhere went silent. Ids are given out in order, so their gaps
  also hint at the register's size.
- **What if another program damages a saved tree?** Its lists can still be read. But reports and
  ending the drill get 500, and changes to the register 409, until someone repairs the rows.

## Rules that must always hold
1. Nobody is forgotten. In a drill, every household is reached, assigned to exactly one caller, or
   on the door-knock list.
2. Nobody waits for a call that can't come. Following the callers up from an assigned household
   always ends at one that has been reached.
3. A replacement caller has already been reached. Every caller shares a language with those they
   call, and is never given more calls than they can manage.
4. Silence is never recorded as safe. A household is reached only if the last report on it says so.
5. A branch moves whole, and nobody is left without a caller while a suitable one has room.
6. A block leader sees everyone in the block who needs a knock, with those needing assistance first.
7. A household's details are seen only by organizers, its block's leaders and its caller.

## Other rules
- Only one drill is open at a time, and the service is for one association.
- Nothing times out, and nobody is notified. Callers find new calls by reading their list. If a
  reached volunteer stops calling, a leader reports `no_answer` at their door, which hands over the
  calls that they haven't made.
- Volunteers get callers first, those with the highest limit before the rest, and then households
  that need assistance. In the plan, one whose language no caller speaks yet waits for the next
  round. The plan is greedy, so another tree might leave fewer without a caller.
- A volunteer who loses their caller gets a new one before anyone else does, so that their branch
  can move whole. Any other household that loses one takes its turn with those that have none.
- Of the suitable callers, the one chosen speaks the fewest languages, then isn't down to the last of
  three or more calls, then is in the same block, then is nearest the top, then has the fewest calls.
  Among last calls, the one furthest from the top is used first.
- A caller may report their calls before they have been reached. That doesn't mark them as reached.
- A caller may report again on a household that they called, as when it rings back. The last report
  stands, except that only `safe` at the door clears `needs_help`.
- A silent household isn't given to another caller. It stays on the door-knock list until it's
  reported safe.
- A leader may report on any household in their block, whatever its status.
- The door-knock list has those who asked for help first, then those registered as needing
  assistance, then the rest. In each group, a silent household is before one with no caller.
- A caller sees a household's name, phone, languages and status, and only while the drill is open.
  The calls still to be made are first, and then those who need assistance, so the order can show that.
- A household that's registered during a drill joins it. A change to one counts at once, but is
  refused if it would put a caller over their limit, or leave a call with no shared language.
- A household can be removed only between drills. Its details and accounts go, and past drills keep
  its id, status and reports.
- Ending a drill puts everyone who's still assigned on its door-knock list, as `no_caller`. It takes
  no more reports.
- The register holds 5,000 households. Each has 1 to 10 languages, as lower-case codes of two or
  three letters, and a limit of 0 to 100 calls. A language that's listed twice is stored once.
- Removing an account or replacing its token also stops its writes that are still arriving or
  waiting. One whose transaction has begun may finish.
- The admin's account isn't listed, can't be removed, and has no token but `ADMIN_TOKEN`.
