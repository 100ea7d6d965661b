# Notes

## Open questions

- Should `If-Match: *` be refused? In HTTP it matches any version, so it's accepted, and such a patch
  is no safer than one without the header. Rule 14 is taken to be about patches that name an `ETag`.

## Rules that must always hold

1. No animal is sent to live with one that it can't live with, or one that can't live with it,
   unless the two are bonded.
2. A home only gets an animal that its latest inspection covers, while that's in force, that's safe
   with its children, and that it has a place for, and a separate room if it needs one.
3. The approval that staff see is true right now, whatever has changed or lapsed.
4. A chain has at most three moves, each is allowed at the moment it happens, and it's recorded
   whole or not at all.
5. A settling animal may leave exactly when its home is unsafe for it, or for its bond if it has one.
   Neither it nor its bond is ever moved merely to make room.
6. Staff are told that there's no chain only if there is none, with bonds too.
7. Only staff can see or change anything.
8. No fostered animal or inspection is left with a home that has been removed.
9. A plan that's sent as it was offered never takes an animal from anywhere but where the plan
   found it.
10. Bonded animals are always in the same place: one home, or the shelter.
11. A bond excuses nothing but its members' clashes with each other, and their sharing a room.
12. A join moves nobody but the animal that joins.
13. A join is recorded whole or not at all.
14. A patch with `If-Match` never overwrites a change that its sender hasn't seen.
15. A join with `from` never takes the animal from anywhere else.

## Other rules

- A separate room excuses no clash. It only serves an animal that has to be kept by itself, or the
  members of one bond that do.
- Of a home's inspections, the one with the latest `inspected_at` counts, and on a tie the one that
  was entered last. One that's dated in the future, or that lapses no later than it's made, is refused.
- An inspection has lapsed from the instant `lapses_at`.
- A resident pet takes none of the approved places, but does take a separate room if it needs one.
  Its `needs` and `min_child_age` are recorded, and have no effect.
- A child's age goes by the date in UTC. A date of birth in the future counts as age 0.
- A change to a household, an inspection or a profile is never refused for what it does to the
  animals that are already placed. A lapse or a change lists concerns, and moves nobody.
- A home with a concern may take a newcomer that fits.
- If a home has too few places or rooms, every animal that uses one is a concern, since staff
  choose who goes. That shortage doesn't make the home unsafe for a settling animal.
- A home is unsafe for an animal that needs a separate room if it has no such room, or its pets take
  them all. The concern is still `no_separate_room`.
- A home is unsafe for a bond if it's unsafe for any member, marked or not, or is approved for fewer
  places than the bond has members.
- Marks are set for each animal. One marked member holds its whole bond, and every member then gets
  `settling_in`.
- A settling animal whose home is unsafe gets a plan, and can be moved or brought back. While it's
  marked, it's never one of a chain's moves.
- To move a settling animal from a safe home, staff clear the mark first.
- The settling-in mark lasts until staff clear it, even through a move. It doesn't stop an animal's
  placement from the shelter, or its removal from the shelter's care.
- A plan reserves nothing.
- The newcomer's placement isn't one of the three moves.
- A chain never goes by the shelter. Its moves go from one foster home to another.
- A plan for an animal that's already fostered looks for another home. The animal keeps its present
  place until the last step.
- At the newcomer's step, `not_there` comes before any other 409, and is also the answer to a `from`
  that names no home. A `from` that's null gets a 400.
- At any step, `bond_changed` comes just after `not_there`. A `with` that repeats an id, or lists the
  step's own animal, doesn't match. One that's null gets a 400.
- `POST /bonds` and ending a bond move nobody, and aren't refused for a mark or a concern. Nor is a
  join between two that are already in the same place.
- A join into a home judges only the animal that arrives, as a member of the bond. The companion's
  mark or concerns don't stop it. Its obstacles have no `animal_id`, and its 409 has no `step`.
- A join's `not_there` comes after its 404 and its 400s, including the one for joining itself.
- A join whose body can't be read gets its 400 before any 404, as on the other routes. An unknown
  `:id` that's also the `companion_id` gets the 404.
- `bond_id` is shown wherever `home_id` is. A home's short list of `fosters` has neither.
- A member's concerns are its own, with no `animal_id`. It has `no_separate_room` only if it needs a
  room itself.
- A patch that changes nothing keeps the `ETag`. An edit that's later undone doesn't bring it back.
- `If-Match` may list several tags. One that's blank, weak or unquoted matches nothing. Only a patch
  looks at it, and a read never gets a 304.
- A repeat under an `Idempotency-Key` gets the first reply, whatever its `If-Match`. Repeats don't make
  a key last longer. One member of staff may have 700,000 keys at a time, and then gets a 429.
- A home may have up to 50 places, 50 pets, 50 children and 100 separate rooms. A list may have 30
  groups or 20 needs, a name 100 characters, and an inspection's notes 4,000.
