# Notes

## Rules that must always hold

1. No animal is sent to live with one that it can't live with, or one that can't live with it,
   unless the two are bonded.
2. A home only gets an animal that its latest inspection covers, while that's in force, that's safe
   with its children, and that it has a place for, and a separate room if it needs one.
3. The approval that staff see is true right now, whatever has changed or lapsed.
4. A chain has at most three moves, and each is allowed at the moment it happens.
5. A settling animal may leave exactly when its home is unsafe for it, or for its bond if it has one.
   Neither it nor its bond is ever moved merely to make room.
6. Staff are told that there's no chain only if there is none, with bonds too.
7. Only staff can see or change anything.
8. No fostered animal or inspection is left with a home that has been removed.
9. A plan that's sent as it was offered, or a join with `from`, never takes an animal from anywhere
   but where it expects that animal to be.
10. Bonded animals are always in the same place: one home, or the shelter.
11. A bond excuses nothing but its members' clashes with each other, and their sharing a room.
12. A join moves nobody but the animal that joins.
13. A chain or a join is recorded whole or not at all.
14. A patch whose `If-Match` names an `ETag` never overwrites a change that its sender hasn't seen.

## Other rules

### Homes and animals

- A separate room excuses no clash. It only serves an animal that has to be kept by itself, or the
  members of one bond that do.
- An inspection has lapsed from the instant `lapses_at`. One that lapses no later than it's made is
  refused.
- A resident pet takes none of the approved places, but does take a separate room if it needs one.
  Its `needs` and `min_child_age` are recorded, and have no effect.
- A child's age goes by the date in UTC, and a birthday on February 29 comes on March 1 in other
  years. A date of birth in the future counts as age 0.
- A home may have up to 50 places, 50 pets, 50 children and 100 separate rooms. A list may have 30
  groups or 20 needs, a name 100 characters, and an inspection's notes 4,000.

### Concerns

- A change to a household, an inspection or a profile is never refused for what it does to the
  animals that are already placed. A lapse or a change lists concerns, and moves nobody.
- A home with a concern may take a newcomer that fits.
- If a home has too few places or rooms, every animal that uses one is a concern, since staff
  choose who goes.
- A bond's member has its own concerns, with no `animal_id`. It has `no_separate_room` only if it
  needs a room itself.

### Settling in

- Marks are set for each animal. If one member holds its bond, every member gets `settling_in`.
- A mark lasts until staff clear it, even through a move. It doesn't stop a placement from the shelter.
- A settling animal whose home is unsafe gets a plan of its own.

### Plans

- A plan reserves nothing.
- A chain's moves go from one foster home to another, and never by the shelter. The newcomer's
  placement isn't one of the three.
- A plan for an animal that's already fostered looks for another home. The animal keeps its present
  place until the last step.
- At the newcomer's step, `not_there` comes before any other 409, and is also the answer to a `from`
  that names no home. At any step, `bond_changed` comes just after it.
- A `with` that repeats an id, or lists the step's own animal, doesn't match.
- A `from` or a `with` that's null gets a 400.

### Bonds and joins

- Making or ending a bond isn't refused for a mark or a concern. Nor is a join between two animals
  that are already in the same place.
- A companion's mark or concerns don't stop a join. A join's obstacles have no `animal_id`, and its
  409 has no `step`.
- Before any 409, a join gets a 400 for a body that can't be read, then a 404 for an unknown `:id`,
  and then a 400 for joining itself.

### Patches and retries

- A patch that changes nothing keeps the `ETag`. An edit that's later undone doesn't bring it back.
- `If-Match` may list several tags. One that's blank, weak or unquoted matches nothing. A read
  never gets a 304.
- A repeat under an `Idempotency-Key` gets the first reply, whatever its `If-Match`. Another write
  under that key gets 409 `key_reused`.
- One member of staff may have 700,000 keys at a time, and then gets a 429.
