// Builds shelters for the search's tests, and runs the search on them. Nothing is judged as it's
// added, so a home can have animals that don't suit it.
import tasks
import ./animals { Animal, Bond, Profile, Species }
import ./bonds
import ./homes { Household }
import ./inspections { Places }
import ./samples { animal, home, now }
import ./search
import ./state { State }

// The ids of the `fosters` are the home's and a number, as in "a/0". They're bonded in parties of
// `party_size`.
pub fn add_home(
  edit state: State,
  id: Str,
  places: Places,
  accepts: [Species] = [:dog, :cat],
  rooms: Int = 0,
  fosters: [Species] = [],
  party_size: Size = 1,
) {
  state.homes.put(id, home(places, accepts, Household { name: "Okafor", separate_rooms: rooms }))
  ids = List.filled_by(fosters.size, at => "{id}/{at}")
  for at, species in fosters { add_animal(edit state, ids[at], animal(species), id) }
  for party in ids.chunks(party_size) { bond(edit state, party) }
}

pub fn add_animal(edit state: State, id: Str, profile: Profile, home_id: Text? = none) {
  state.animals.put(id, Animal { profile, home_id })
}

// Adds animals that are all alike, and bonds them.
pub fn add_party(edit state: State, ids: [Text], profile: Profile, home_id: Text? = none) {
  for id in ids { add_animal(edit state, id, profile, home_id) }
  bond(edit state, ids)
}

// Its id is "new".
pub fn add_newcomer(
  edit state: State,
  profile: Profile,
  party_size: Size = 1,
  home_id: Text? = none,
) {
  ids = List.filled_by(party_size, at => if at == 0 { "new" } else { "mate {at}" })
  add_party(edit state, ids, profile, home_id)
}

// An animal on its own is a party already.
pub fn bond(edit state: State, ids: [Text]) {
  if ids.size > 1 { bonds.form(edit state, ids[0], Bond { animal_ids: ids }) }
}

pub fn settle(edit state: State, id: Str) {
  expect state.animals.update(id, row => { row.is_settling_in = true })
}

// Describes the newcomer's plan, as in "cat>b new>a", or else returns "none".
pub fn plan_in(state: State, newcomer_id: Str = "new") -> Text {
  plan = search.shortest_plan(state, newcomer_id, now) else return "none"
  moves = plan.moves.map(move => "{move.animal_id}>{move.to}")
  (moves + ["{newcomer_id}>{plan.home_id}"]).join(" ")
}

// Fails if the search takes more CPU time than this. A test measures that by counting steps, so the
// limit is the same on every machine.
pub fn plan_within(limit: Duration, state: State, newcomer_id: Str = "new") -> Text {
  tasks.isolated(limits: tasks.Limits { cpu: :total(limit) }, () => plan_in(state, newcomer_id))
}
