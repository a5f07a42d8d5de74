# Notes

## Open questions
SPEC.md leaves these open. Each has the answer that the program gives today.

- **Who draws the tree?** The service does, when a drill starts, from the blocks, languages and
  limits on record. Organizers can't pin a household to a caller.
- **Who calls the top of the tree?** Nobody. The organizer who starts a drill names the households
  that they have just confirmed to be safe, and the calls spread from those.
- **Does a finished call make room for another?** No. A volunteer's limit is for the whole drill,
  and a call that met silence counts. A call that's taken away before it's made doesn't.
- **What if a household answers, but isn't safe?** It's reported as `needs_help`. It doesn't count
  as reached, it goes to the top of the door-knock list, and its branch is handed over.
- **What if nobody can take a branch?** Its head goes on the door-knock list, and the branches below
  it are offered in turn. They get a caller again as soon as a suitable one is reached.

## Rules that must always hold
1. Nobody is forgotten. In a drill, every household is reached, assigned to exactly one caller, or
   on the door-knock list.
2. Nobody waits for a call that can't come. Following the callers up from an assigned household
   always ends at one that has been reached.
3. A replacement caller has already been reached. Every caller shares a language with those they
   call, and is never given more calls than they can manage.
4. Silence is never recorded as safe. A household is reached only if the last report on it says so.
5. A branch moves whole, and nobody is left without a caller while a suitable one has room.
6. A block leader sees everyone in the block who needs a knock, with those needing assistance first.
7. A household's details are seen only by organizers, its block's leaders and its caller.
