# Notes

## Open questions for the owner

- **Can a separate room excuse a clash?** The spec says that compatibility holds with *every* animal
  already there, so here it can't. A room only serves an animal that has to be kept by itself.
- **Is the newcomer's own placement one of the three moves?** Here it isn't: up to three fostered
  animals move, and then the newcomer takes the place that they opened.
- **May staff move a settling animal by hand?** The service can't see a motive, so it refuses unless
  the home has become unsafe for that animal. For any other reason, staff clear the mark first.
- **What happens to the animals in a home whose approval shrinks or lapses?** They stay, and are
  listed as concerns for staff to act on. The service moves nobody by itself, and notifies nobody.

## Rules that must always hold

1. No animal is sent to live with one that it can't live with, or one that can't live with it.
2. A home only gets an animal that its latest inspection covers, while that's in force, that's safe
   with its children, and that it has a place for, and a separate room if it needs one.
3. The approval that staff see is true right now, whatever has changed or lapsed.
4. A chain has at most three moves, each is allowed at the moment it happens, and it's recorded
   whole or not at all.
5. An animal that's settling in is never moved merely to make room.
6. Staff are told that there's no chain only if there is none.
7. Only staff can see or change anything.
