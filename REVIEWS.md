# Reviews

## 2027-01-08, at 804dd39

One bug, in the search's time. No wrong answer, lost data or panic was found.

### Bug: a bonded pair's search gets a 504 when the shelter has one free place

**Input.** All cats are small, with no needs, restrictions or marks. Homes have no pets or children.

1. Add 400 homes that have passed for cats with ten places, and place ten unbonded cats in each.
2. Add Miso and Tofu at the shelter, and bond them. `GET /animals/MISO/plan` gives `no_chain` in 0.07 s.
3. Add one empty home that has passed for cats with one place, and ask for the plan again.
4. Add these four homes, in order, and ask again.

| Home | Passed for | Places | Fosters |
|-|-|-|-|
| W | cats and dogs | 2 | a dog with `only_animal` |
| X | dogs and rabbits | 1 | a rabbit |
| Y | rabbits and birds | 1 | a bird |
| Z | birds | 1 | nobody |

**The right answer.** At step 3 it's `no_chain`, since the pair needs two places and the whole shelter
has one. At step 4 it's `fits_after_moves`: the bird to Z, the rabbit to Y, the dog to X, and the pair
to W. That plan, sent by hand, gets a 204. Each answer should take seconds. A nearly full shelter is
what SPEC.md's search is for, and README.md gave 24 s for 1,000 homes of about ten as the slowest found.

**What it did.** Steps 3 and 4 each ran for 30 s, and got 504 `unavailable`. So staff are never offered
a chain that exists. Step 3 at other sizes, on four cores:

| Full homes | Cats in each | Result |
|-|-|-|
| 100, 200, 300 | 10 | `no_chain` in 2.5 s, 9.5 s, 22 s |
| 400, 1,000 | 10 | 504 |
| 1,000 | 2, 4 | `no_chain` in 2.7 s, 19 s |
| 1,000 | 6 | 504, and at step 4 too |
| 40, 100 | 50 | 504 |

### For the owner to decide

These are as README.md or NOTES.md says, but each could hurt a user. Each was tried.

1. **A kitten that's born in a home can't always be recorded there.** Its mother's home isn't approved
   for bottle feeding, and the kitten needs it. The join gets 409 `does_not_fit`, as it does in a full
   home. The kitten then counts for nothing in that home, and `GET /concerns` doesn't list it. With the
   kitten set to avoid dogs, placing a dog there got a 204. This is NOTES.md's open question.
2. **A join can free a settling animal from a home that's safe for it.** Miso is settling in, and her
   move gets 409 `settling_in`. A housemate with a need that the home isn't approved for joins her.
   Her move then gets a 204, though nobody cleared her mark.
3. **A join takes the animal from wherever it is,** and has no `from`. If a colleague has just placed
   the sibling in another home, the join takes it from there, and its 200 doesn't say so. The same
   thing in a plan was ruled a fault.
4. **A pass that's entered without a time outranks an earlier-dated failure that's entered after it.**
   The home stays approved, and took a cat. The only sign is `counts: false` in the failure's reply.
   The owner has accepted this once already.

### What was tried

- About a million random steps on the built server, in 10,000 shelters of three to six homes, against
  a new model written from README.md: placements, joins, returns, marks, changed profiles, inspections,
  ended bonds and removals. Every refusal, place, bond and list of concerns agreed. So did the finding
  and length of 420,000 plans, against trying every sequence of moves.
- Odd bodies and queries: unknown and repeated fields, nulls, nested patches, odd names, huge ids and
  bad cursors. Dates from year 0 to 9999, tied inspections, an 18th birthday, and a lapse in real time.
- No token or a wrong one, and a join repeated under its key, before and after a kill.
- Twelve callers joining, placing and ending bonds at once, with ten kills along the way. No bond was
  parted or half saved, and no animal had a concern. A refused chain left nobody moved.
- A chain of three bonds of twelve among the largest homes, lists of 10,000 animals, and removing a
  home with 3,000 inspections. Other calls stayed quick during four slow searches.
- README.md's examples, and each thing that it calls proved, against the claims.

## 2027-01-08, again, at 665d89b

No new bug was found. The code hasn't changed since the review above, so its bug is still open.

**That bug also reaches an animal with no bond,** though only in a much larger shelter. Add 500 homes
that have passed for cats and dogs with 20 places, each with ten bonded pairs of cats, and in turn 500
for cats alone, each full with 20 unbonded cats. Add one empty home for one cat. A dog's plan should be
`no_chain`, and got a 504 after 30 s. With half as many homes it took 14 s, and with 800 homes of ten, 5 s.

### For the owner to decide

Each was tried, and each could hurt a user.

1. **A colleague's edit can erase a child without warning.** Ann reads a home that has no children. Bo
   adds a baby. Ann adds a 15-year-old to the list that she read, and gets a 200. The baby is gone, and a
   dog with `min_child_age` 12 was then placed there, with a 204 and no concern. README.md does say that
   a patch replaces a list whole, but staff can't guard against this: replies have no `ETag`, and
   `If-Match` is ignored.
2. **A retry that's over a day late can approve a home that has failed.** README.md says that a write
   with an `Idempotency-Key` is safe to retry, and gives no limit, but a key lasts one day. Ann enters an
   undated pass under a key, and Bo enters a failure an hour later. Her retry at 23 hours changed nothing.
   At 25 hours it was saved as a new pass, and the home then took a cat. This was on a simulated clock.
3. **`GET /healthz` says `ok` while nothing can be saved.** With the data folder replaced under the
   running server, a write got a 503 and the log said why, but the health check still gave a 200.

### What was tried

- 92,000 plans in 3,200 shelters of 7 to 14 homes, many of them full or overfull, with bonds of up to
  six, rooms, clashes and marks. Each finding and length agreed with trying every sequence of moves.
  800 of them needed three moves.
- 220,000 searches in 1,500 shelters of 120 look-alike homes, for another slow kind. None took a second.
  Up to 200 slow searches at once got 429s and 504s, but never a wrong finding, and writes stayed quick.
- Data that was saved by the build from before bonds, after a kill and after a clean stop. It opened
  unchanged, and kept its keys. The old build refused to open data that has a bond.
- Each data file removed, cut short or damaged. The server refused to start, or lost nothing, except that
  a journal that was cut short after a kill lost the changes past the cut, and the log said so. A second
  server on the same folder was refused, and a folder behind a link worked.
- Reading homes during 3,400 chains that moved two bonds, paging while animals came and went, and six
  callers at once under one key. No half-done chain, missed row or double write was seen.
- Replies of over 3 MB under a key, whole lists of 60 of the largest homes with every animal a concern,
  cursors from other lists, leap seconds, offsets that cross year 0 or 9999, and odd `STAFF_TOKENS`.
- Not tried: setting the machine's clock back. As the issue asked, what README.md calls proved wasn't
  checked again.
