// The steps that the scenes share. One that returns a Reply leaves its caller to check it.
import json
import tasks
import server/scenarios { Reply, TestClient, as_user, kill, start }
import ../chains { Move, Plan }

// ## Staff and the server

pub fn staff(name: Str = "ann") -> TestClient {
  as_user(name).with_header("authorization", "Bearer [REDACTED]{name}")
}

// The server gets no chance to stop cleanly.
pub fn restart() {
  kill()
  start([])
}

// Ann and Bob each make a call at the same time, and the test is run for the orders that they could
// be handled in. Returns Ann's status, and then Bob's.
pub fn race(
  anns_call: concurrent fn(TestClient) -> Reply,
  bobs_call: concurrent fn(TestClient) -> Reply,
) -> List<Int> {
  simulate(only: [], () => tasks.map_index(2, i => {
    if i == 0 { anns_call(staff("ann")).status() } else { bobs_call(staff("bob")).status() }
  }))
}

// Returns the code of a reply that has to be a 409.
pub fn conflict(reply: Reply) -> Text {
  expect reply.status() == 409
  reply.text_at("error")
}

pub fn tree_of(text: Str) -> json.Tree {
  json.try_decode<json.Tree>(text) else panic("a test's own JSON is valid")
}

// ## Homes

pub fn add_home(household: Str) -> Text { staff().post("/homes", household).text_at("id") }

pub fn set_rooms(home: Str, count: Int) {
  body = json.object().put("separate_rooms", count).finish()
  expect staff().patch("/homes/{home}", body).status() == 200
}

pub const cats_alone = `[{"species":"cat"}]`
pub const cats_and_dogs = `[{"species":"cat"},{"species":"dog"}]`

pub const failed = `{"result":"failed"}`

pub fn passed(
  places: Int = 2,
  lapses_at: Str = "2028-03-01T00:00:00Z",
  accepts: Str = cats_and_dogs,
  needs: [Text] = [],
) -> Text {
  var grant = json.object()
    .put("result", "passed")
    .put("lapses_at", lapses_at)
    .put("places", places)
    .put("accepts", tree_of(accepts))
  if not needs.is_empty() { grant = grant.put("needs", needs) }
  grant.finish()
}

pub fn inspect(home: Str, outcome: Str, at: Str? = none) -> Reply {
  var report = json.object().put("outcome", tree_of(outcome))
  if at is some(time) { report = report.put("inspected_at", time) }
  staff().post("/homes/{home}/inspections", report.finish())
}

pub fn approved_home(places: Int = 2, accepts: Str = cats_and_dogs) -> Text {
  home = add_home(`{"name":"Okafor"}`)
  expect inspect(home, passed(places, accepts: accepts)).status() == 201
  home
}

pub fn home_with_rooms(count: Int, places: Int = 2) -> Text {
  home = approved_home(places)
  set_rooms(home, count)
  home
}

pub fn status_of(home: Str) -> Text { staff().get("/homes/{home}").text_at("approval.status") }

pub fn places_left_in(home: Str) -> Int {
  staff().get("/homes/{home}").int_at("approval.places_left")
}

pub fn inspection_count(home: Str) -> Int {
  staff().get("/homes/{home}/inspections").int_at("items.size")
}

// ## Animals

pub const no_dogs = `{"not_with":[{"species":"dog"}]}`
pub const needs_room = `{"separate_room":true}`
pub const only_animal = `{"only_animal":true}`

pub fn add_animal(species: Str, size: Str = "small", restrictions: Str = `{}`) -> Text {
  profile = json.object().put("name", "a {species}").put("species", species).put("size", size)
  body = profile.put("restrictions", tree_of(restrictions)).finish()
  staff().post("/animals", body).text_at("id")
}

pub fn add_cats(count: Size) -> List<Text> { List.filled_by(count, _ => add_animal("cat")) }

pub fn restrict(animal: Str, restrictions: Str) {
  body = json.object().put("restrictions", tree_of(restrictions)).finish()
  expect staff().patch("/animals/{animal}", body).status() == 200
}

pub fn set_needs(animal: Str, needs: [Text]) {
  expect staff().patch("/animals/{animal}", json.object().put("needs", needs).finish()).status()
    == 200
}

pub fn mark(animal: Str, is_settling_in: Bool) {
  body = json.object().put("is_settling_in", is_settling_in).finish()
  expect staff().put("/animals/{animal}/settling-in", body).status() == 200
}

pub const lacks_room = `[{"reason":"no_separate_room"}]`

pub fn concerns_of(animal: Str) -> Text { staff().get("/animals/{animal}").json_at("concerns") }

// ## Placements and plans

pub fn send(animal: Str, plan: Str, by: TestClient = staff()) -> Reply {
  by.post("/animals/{animal}/placement", plan)
}

pub fn place(animal: Str, home: Str, by: TestClient = staff()) -> Reply {
  send(animal, json.object().put("home_id", home).finish(), by)
}

pub fn foster_in(home: Str, species: Str = "cat") -> Text {
  animal = add_animal(species)
  expect place(animal, home).status() == 204
  animal
}

pub fn bring_back(animal: Str) -> Reply { staff().delete("/animals/{animal}/placement") }

pub fn home_of(animal: Str) -> Text? {
  json.decode<Text?>(staff().get("/animals/{animal}").json_at("home_id"))
}

pub fn all_in(animals: [Text], home: Text?) -> Bool {
  animals.all(animal => home_of(animal) == home)
}

// Describes a 409, as in "not_there at step 2".
pub fn refusal(reply: Reply) -> Text { "{conflict(reply)} at step {reply.int_at("step")}" }

pub fn proposal_for(animal: Str) -> Reply { staff().get("/animals/{animal}/plan") }

pub fn finding_for(animal: Str) -> Text { proposal_for(animal).text_at("finding") }

pub fn offers(proposal: Reply, finding: Str, from: Str, home: Str) -> Bool {
  proposal.text_at("finding") == finding
    and proposal.text_at("plan.from") == from
    and proposal.text_at("plan.home_id") == home
}

pub fn goes_with(proposal: Reply, mates: [Text]) -> Bool {
  proposal.json_at("plan.with") == json.encode(mates)
}

// ## Bonds and joins

pub fn try_to_bond(ids: [Text], by: TestClient = staff()) -> Reply {
  by.post("/bonds", json.object().put("animal_ids", ids).finish())
}

pub fn bond(ids: [Text]) -> Text {
  made = try_to_bond(ids)
  expect made.status() == 201 and made.json_at("animal_ids") == json.encode(ids)
  made.text_at("id")
}

pub fn bond_of(animal: Str) -> Text? {
  json.decode<Text?>(staff().get("/animals/{animal}").json_at("bond_id"))
}

pub fn try_to_join(
  animal: Str,
  companion: Str,
  by: TestClient = staff(),
  from: Str? = none,
) -> Reply {
  var body = json.object().put("companion_id", companion)
  if from is some(origin) { body = body.put("from", origin) }
  by.post("/animals/{animal}/join", body.finish())
}

// Returns the id of the bond, which has to have these members afterward.
pub fn join(animal: Str, companion: Str, members: [Text]) -> Text {
  joined = try_to_join(animal, companion)
  expect joined.status() == 200 and joined.json_at("animal_ids") == json.encode(members)
  id = joined.text_at("id")
  expect joined.body == staff().get("/bonds/{id}").body
  expect members.all(member => bond_of(member) == id)
  id
}

pub fn animals_and_bonds() -> Text { staff().get("/animals").body + staff().get("/bonds").body }

// Returns the obstacles, once it's clear that the refusal changed nothing.
pub fn refused_join(animal: Str, companion: Str, code: Str) -> Text {
  before = animals_and_bonds()
  refused = try_to_join(animal, companion)
  expect conflict(refused) == code
  expect animals_and_bonds() == before
  refused.json_at("obstacles")
}

// ## Patches

pub fn etag_of(path: Str) -> Text { staff().get(path).header("etag") }

pub fn if_match(etag: Str, name: Str = "ann") -> TestClient {
  staff(name).with_header("if-match", etag)
}

// ## A chain of one move

// Two homes with one place each, of which `home` has `resident`, and a plan to swap in a newcomer.
pub data Crowded { home: Text, spare: Text, resident: Text, newcomer: Text }

pub fn Crowded.new() -> Crowded {
  (home, spare) = (approved_home(places: 1), approved_home(places: 1))
  Crowded { home, spare, resident: foster_in(home), newcomer: add_animal("dog") }
}

pub fn Crowded.carry_out(self, by: TestClient = staff()) -> Reply {
  plan = Plan { moves: [Move { animal_id: @resident, from: @home, to: @spare }], home_id: @home }
  send(@newcomer, json.encode(plan), by)
}

pub fn Crowded.is_done(self) -> Bool {
  home_of(@resident) == @spare and home_of(@newcomer) == @home
}

pub fn Crowded.is_untouched(self) -> Bool {
  home_of(@resident) == @home and home_of(@newcomer) is none
}
