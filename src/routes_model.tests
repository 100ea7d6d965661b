// Takes random steps on both the running server and the model, and compares what staff see after
// each. The proofs stop at the functions that the routes call, so this checks that the routes pass
// them the right home, animal and time, and save and show what they should.
import json { Json }
import random
import server/scenarios { TestClient, wait }
import ./animals { Profile }
import ./chains { Plan }
import ./homes { Household, Status }
import ./model { Model, ModelAnimal, ModelHome, Standing }
import ./model_draws { Twist, twisted_model }
import ./model_state { home_of, profile_of }
import ./origins { Origin }
import ./scenes/steps { restart }

// The server's ids are in the order of the model's lists, which is the order that it lists them in.
type Trial {
  staff: TestClient,
  model: Model,
  home_ids: List<Text> = [],
  animal_ids: List<Text> = [],
  // This keeps those that have ended, so that no position is used twice.
  bond_ids: List<Text> = [],
  offers: List<Offer> = [],
}

// A plan that was offered for `who`, and the shelter as it was at the time.
type Offer { who: Size, plan: Plan, found: Model }

type Action =
  | place
  | bring_back
  | mark
  | change_animal
  | change_household
  | inspect
  | lapse
  | follow_plan
  | bond
  | join
  | end_bond
  | crash

const step_count = 22

pub fn compare(staff: TestClient, seed: u64) {
  var rng = random.new(seed)
  var trial = Trial { staff, model: Model { homes: [], animals: [] } }
  for _ in 0..3 { trial.add_home(draw_home(edit rng)) }
  for _ in 0..5 {
    who = trial.animal_ids.size
    trial.add_animal(draw_animal(edit rng))
    if rng.below(4) == 0 {
      trial.add_animal(ModelAnimal { ..trial.model.animals[who], is_settling_in: false })
      trial.bond([who + 1, who])
    }

    trial.follow_plan(who)
  }

  for _ in 0..step_count {
    (who, at) = (rng.below(trial.animal_ids.size), rng.below(trial.home_ids.size))
    match Action.all[rng.below(Action.all.size)] {
      :place => trial.place(who, at)
      :bring_back => trial.bring_back(who)
      :mark => trial.mark(who, not trial.model.animals[who].is_settling_in)
      :change_animal => trial.change_animal(who, draw_animal(edit rng))
      :change_household => trial.change_household(at, draw_home(edit rng))
      :inspect => trial.inspect(at, ModelHome {
        ..draw_home(edit rng),
        standing: [Standing.approved, :about_to_lapse, :failed][rng.below(3)],
      })
      :lapse => trial.wait_for_lapses()
      :follow_plan => trial.follow_plan(who)
      :bond => trial.bond(trial.draw_members(who, edit rng))
      :join => trial.join(who, trial.draw_origin(who, edit rng), rng.below(trial.animal_ids.size))
      :end_bond => trial.end_bond(who)
      :crash => restart()
    }

    trial.check_animals(who)
    trial.check_homes(at)
    trial.check_candidates(who)
    _ = trial.checked_plan(who)
  }

  // Much has changed since most of these were offered, and some have been carried out already.
  var old_offers = copy trial.offers
  rng.shuffle(edit old_offers)
  for offer in old_offers { trial.send_old_plan(offer) }
  trial.check_animals(0)
}

fn draw(edit rng: random.Rng) -> Model {
  twisted_model(edit rng, [Twist.all[rng.below(Twist.all.size)]])
}

fn draw_home(edit rng: random.Rng) -> ModelHome {
  ModelHome {
    ..draw(edit rng).homes[0],
    standing: if rng.below(2) == 0 { :approved } else { :about_to_lapse },
  }
}

fn draw_animal(edit rng: random.Rng) -> ModelAnimal {
  ModelAnimal {
    ..draw(edit rng).animals.last() else panic("there's a newcomer"),
    home: none,
    is_settling_in: rng.below(3) == 0,
  }
}

// They're mostly in one place, or few bonds would be allowed.
fn Trial.draw_members(self, who: Size, edit rng: random.Rng) -> List<Size> {
  var members: List<Size> = [who]
  for other, animal in @model.animals {
    is_near = animal.home == @model.animals[who].home and animal.bond is none
    if other != who and rng.below(12) < if is_near { 8 } else { 1 } { members.push(other) }
  }

  members
}

fn Trial.origin_of(self, who: Size) -> Origin {
  if @model.animals[who].home is some(at) { :home(@home_ids[at]) } else { :shelter }
}

// It's left out, or right, or where any one of the animals is.
fn Trial.draw_origin(self, who: Size, edit rng: random.Rng) -> Origin? {
  match rng.below(3) {
    0 => none
    1 => @origin_of(who)
    else => @origin_of(rng.below(@animal_ids.size))
  }
}

// ## Steps

fn Trial.add_home(edit self, site: ModelHome) {
  @home_ids.push(
    @staff.post("/homes", json.encode(home_of(site, Clock.now()).household)).text_at("id")
  )
  @model.homes.push(site)
  @inspect(@home_ids.size - 1, site)
}

fn Trial.change_household(edit self, at: Size, like: ModelHome) {
  site = ModelHome {
    ..@model.homes[at],
    rooms: like.rooms,
    pets: like.pets,
    child_ages: like.child_ages,
  }

  household = json.encode(home_of(site, Clock.now()).household)
  expect @staff.patch("/homes/{@home_ids[at]}", household).status() == 200
  @model.homes[at] = site
}

fn Trial.inspect(edit self, at: Size, like: ModelHome) {
  site = ModelHome {
    ..@model.homes[at],
    standing: like.standing,
    accepts: like.accepts,
    meets: like.meets,
    places: like.places,
  }

  inspection =
    home_of(site, Clock.now(), soon: 30m).inspection else panic("this one has been inspected")
  report = json.object().put("outcome", inspection.outcome).finish()
  expect @staff.post("/homes/{@home_ids[at]}/inspections", report).status() == 201
  @model.homes[at] = site
}

// All the steps together end on the day that they began, so no child has a birthday meanwhile.
fn Trial.wait_for_lapses(edit self) {
  wait(31m)
  for edit site in @model.homes {
    if site.standing == :about_to_lapse { site.standing = :just_lapsed }
  }
}

fn Trial.add_animal(edit self, animal: ModelAnimal) {
  @animal_ids.push(@staff.post("/animals", json.encode(profile_of(animal))).text_at("id"))
  @model.animals.push(animal)
  if animal.is_settling_in { @mark(@animal_ids.size - 1, true) }
}

fn Trial.path_of(self, who: Size) -> Text { "/animals/{@animal_ids[who]}" }

fn Trial.change_animal(edit self, who: Size, like: ModelAnimal) {
  expect @staff.patch(@path_of(who), json.encode(profile_of(like))).status() == 200
  was = @model.animals[who]
  @model.animals[who] = ModelAnimal {
    ..like,
    home: was.home,
    bond: was.bond,
    is_settling_in: was.is_settling_in,
  }
}

fn Trial.mark(edit self, who: Size, is_settling_in: Bool) {
  body = json.object().put("is_settling_in", is_settling_in).finish()
  expect @staff.put("{@path_of(who)}/settling-in", body).status() == 200
  @model.animals[who].is_settling_in = is_settling_in
}

fn Trial.bond(edit self, members: [Size]) {
  body = json.object().put("animal_ids", members.map(who => @animal_ids[who])).finish()
  reply = @staff.post("/bonds", body)
  animals = members.map(who => @model.animals[who])
  if members.size < 2 {
    expect reply.status() == 400
  } else if animals.any(one => one.bond is not none) {
    expect reply.text_at("error") == "already_bonded"
  } else if animals.any(one => one.home != animals[0].home) {
    expect reply.text_at("error") == "not_together"
  } else {
    for who in members { @model.animals[who].bond = @bond_ids.size }
    @bond_ids.push(reply.text_at("id"))
  }
}

fn Trial.join(edit self, who: Size, from: Origin?, companion: Size) {
  var body = json.object().put("companion_id", @animal_ids[companion])
  if from is some(origin) { body = body.put("from", origin) }
  reply = @staff.post("{@path_of(who)}/join", body.finish())
  if who == companion {
    expect reply.status() == 400
  } else if from is some(origin) and origin != @origin_of(who) {
    expect reply.status() == 409 and reply.text_at("error") == "not_there"
  } else if @model.join_refusal(who, companion) is some(code) {
    expect reply.status() == 409 and reply.text_at("error") == code
  } else {
    expect reply.status() == 200
    is_new = @model.animals[companion].bond is none
    @model = @model.with_joined(who, companion, new_bond: @bond_ids.size)
    if is_new { @bond_ids.push(reply.text_at("id")) }
  }
}

fn Trial.end_bond(edit self, who: Size) {
  bond = @model.animals[who].bond else return
  expect @staff.delete("/bonds/{@bond_ids[bond]}").status() == 204
  for member in @model.party(who) { @model.animals[member].bond = none }
}

fn Trial.place(edit self, who: Size, to: Size) {
  is_allowed = @model.may_enter(who, to)
  reply = @staff.post("{@path_of(who)}/placement", json.encode(Plan { home_id: @home_ids[to] }))
  expect reply.status() == if is_allowed { 204 } else { 409 }
  if is_allowed { @model.send(who, to) }
}

fn Trial.bring_back(edit self, who: Size) {
  is_allowed = not @model.must_stay(who)
  expect @staff.delete("{@path_of(who)}/placement").status() == if is_allowed { 204 } else { 409 }
  if is_allowed { @model.send(who, none) }
}

fn position(ids: [Text], id: Str) -> Size {
  ids.find_where(each => each == id) else panic("the server made up an id")
}

fn Trial.follow_plan(edit self, who: Size) {
  plan = @checked_plan(who) else return
  expect @staff.post("{@path_of(who)}/placement", json.encode(plan)).status() == 204
  for move in plan.moves {
    (mover, to) = (position(@animal_ids, move.animal_id), position(@home_ids, move.to))
    expect @model.may_make_room(mover, to)
    @model.send(mover, to)
  }

  home = position(@home_ids, plan.home_id)
  expect @model.may_enter(who, home)
  @model.send(who, home)
}

fn Trial.send_old_plan(edit self, offer: Offer) {
  reply = @staff.post("{@path_of(offer.who)}/placement", json.encode(offer.plan))
  legs = offer.plan.moves.map(move => (position(@animal_ids, move.animal_id), copy move.to))
    + [(offer.who, offer.plan.home_id)]

  var after = copy @model
  for index, (who, home_id) in legs {
    to = position(@home_ids, home_id)
    is_there = after.animals[who].home == offer.found.animals[who].home
    is_same_bond = after.party(who) == offer.found.party(who)
    may_go = if who == offer.who { after.may_enter(who, to) } else { after.may_make_room(who, to) }
    if not (is_there and is_same_bond and may_go) {
      expect reply.status() == 409 and reply.int_at("step") == index + 1
      expect (reply.text_at("error") == "not_there") == not is_there
      expect (reply.text_at("error") == "bond_changed") == (is_there and not is_same_bond)
      return
    }

    after.send(who, to)
  }

  expect reply.status() == 204
  @model = after
}

// ## What staff see

data Listed<T: Owned> { items: List<T> }
Listed<T: Json> is Json

fn Trial.list<T: Json + Owned>(self, path: Str) -> List<T> {
  json.decode<Listed<T>>(@staff.get(path).body).items
}

data SeenAnimal is Json {
  id: Text,
  profile: Profile,
  home_id: Text?,
  bond_id: Text?,
  is_settling_in: Bool,
  concerns: List<json.Tree>,
}

fn Trial.check_animals(self, shown: Size) {
  seen = @list<SeenAnimal>("/animals")
  expect seen.map(one => one.id) == @animal_ids
  expect json.decode<SeenAnimal>(@staff.get(@path_of(shown)).body) == seen[shown]
  for who, animal in @model.animals {
    expect seen[who].profile == profile_of(animal)
    expect seen[who].home_id.map(id => position(@home_ids, id)) == animal.home
    expect seen[who].bond_id == animal.bond.map(bond => @bond_ids[bond])
    expect seen[who].is_settling_in == animal.is_settling_in
    expect seen[who].concerns.is_empty() == not @model.has_concern(who)
  }

  expect @list<SeenAnimal>("/concerns") == seen.filter(one => not one.concerns.is_empty())
}

data SeenFoster is Json { id: Text, concerns: List<json.Tree> }
data SeenApproval is Json { status: Status, places_left: Int }

data SeenHome is Json {
  id: Text,
  household: Household,
  fosters: List<SeenFoster>,
  approval: SeenApproval,
}

table status_for(standing: Standing) -> Status {
  :approved or :about_to_lapse => :approved
  :just_lapsed                 => :lapsed
  :failed                      => :failed_inspection
  :never_inspected             => :not_inspected
}

fn Trial.check_homes(self, shown: Size) {
  seen = @list<SeenHome>("/homes")
  expect seen.map(home => home.id) == @home_ids
  expect json.decode<SeenHome>(@staff.get("/homes/{@home_ids[shown]}").body) == seen[shown]
  for at, site in @model.homes {
    status = status_for(site.standing)
    places_left = if status == :approved { max(site.places - @model.fosters_in(at), 0) } else { 0 }
    expect seen[at].approval == SeenApproval { status, places_left }
    expect seen[at].household == home_of(site, Clock.now()).household
    expect seen[at].fosters.size == @model.fosters_in(at)
    for foster in seen[at].fosters {
      who = position(@animal_ids, foster.id)
      expect @model.animals[who].home == at
        and foster.concerns.is_empty() == not @model.has_concern(who)
    }
  }
}

data SeenCandidate is Json { home_id: Text, fits: Bool }

fn Trial.check_candidates(self, who: Size) {
  var expected = List<SeenCandidate>()
  for at, home_id in @home_ids {
    if @model.animals[who].home != at {
      expected.push(SeenCandidate { home_id, fits: @model.fits(who, at) })
    }
  }

  expect @list<SeenCandidate>("{@path_of(who)}/homes") == expected
}

data SeenProposal is Json { finding: Text, plan: Plan? }

fn Trial.checked_plan(edit self, who: Size) -> Plan? {
  var for_this_one = copy @model
  for_this_one.animals.swap(0, who)
  moves = for_this_one.fewest_moves()
  finding = match moves {
    none => if @model.must_stay(who) { "settling_in" } else { "no_chain" }
    some(0) => "fits_now"
    some(_) => "fits_after_moves"
  }

  seen = json.decode<SeenProposal>(@staff.get("{@path_of(who)}/plan").body)
  expect seen.finding == finding and seen.plan.map(plan => Int(plan.moves.size)) == moves
  plan = try seen.plan
  @offers.push(Offer { who, plan, found: @model })
  plan
}
