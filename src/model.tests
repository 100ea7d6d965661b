// A slow, plain model of the shelter, and small, crowded shelters to try it on. It's written from
// the rules, and calls none of the program's code.
import random
import time
import ./animals { Animal, BodySize, Bond, Group, Kind, Need, Profile, Restrictions, Species }
import ./homes { Child, Home, Household }
import ./inspections { Grant, Inspection, Outcome }
import ./state { State }

pub type Standing = approved | about_to_lapse | just_lapsed | failed | never_inspected

pub data ModelHome {
  accepts: List<Kind>,
  places: Int,
  rooms: Int,
  pets: List<ModelAnimal>,
  meets: List<Need> = [],
  child_ages: List<Int> = [],
  standing: Standing = :approved,
}

pub data ModelAnimal {
  kind: Kind,
  avoids: List<Kind>,
  needs_room: Bool,
  needs: List<Need> = [],
  min_child_age: Int = 0,
  is_loner: Bool = false,
  is_settling_in: Bool = false,
  home: Size? = none,
  bond: Int? = none,
}

// The first animal is the newcomer.
pub data Model { homes: List<ModelHome>, animals: List<ModelAnimal> }

fn ModelAnimal.minds(self, other: ModelAnimal) -> Bool { @is_loner or @avoids.has(other.kind) }

// Whether these are one animal, or are bonded.
fn Model.go_together(self, a: Size, b: Size) -> Bool {
  a == b or (@animals[a].bond is not none and @animals[a].bond == @animals[b].bond)
}

pub fn Model.party(self, who: Size) -> List<Size> {
  var found = List<Size>()
  for other in 0..@animals.size {
    if @go_together(who, other) { found.push(other) }
  }

  found
}

pub fn Model.send(edit self, who: Size, to: Size?) {
  for member in @party(who) { @animals[member].home = to }
}

fn Model.housemates(self, who: Size, at: Size) -> List<ModelAnimal> {
  var others = copy @homes[at].pets
  for index, other in @animals {
    if other.home == at and not @go_together(who, index) { others.push(other) }
  }

  others
}

fn rooms_taken_by(housemates: [ModelAnimal]) -> Int {
  var rooms = 0, bonds_with_room = Set<Int>()
  for one in housemates {
    if not one.needs_room { continue }
    if one.bond is some(bond) { bonds_with_room.add(bond) } else { rooms += 1 }
  }

  rooms + bonds_with_room.size
}

fn Model.is_safe(self, who: Size, at: Size) -> Bool {
  (me, site) = (@animals[who], @homes[at])
  site.standing is :approved | :about_to_lapse
    and site.accepts.has(me.kind)
    and me.needs.all(need => site.meets.has(need))
    and site.child_ages.all(age => age >= me.min_child_age)
    and @housemates(who, at).all(other => not me.minds(other) and not other.minds(me))
    and (not me.needs_room or site.pets.count(pet => pet.needs_room) < site.rooms)
}

pub fn Model.fosters_in(self, at: Size) -> Int { @animals.count(one => one.home == at) }

// Whether nothing about this one animal keeps its party out. The home may be their own.
pub fn Model.suits(self, who: Size, at: Size) -> Bool {
  me = @animals[who]
  @fosters_in(at) + (if me.home == at { 0 } else { @party(who).size }) <= @homes[at].places
    and @is_safe(who, at)
    and (not me.needs_room or rooms_taken_by(@housemates(who, at)) < @homes[at].rooms)
}

pub fn Model.fits(self, who: Size, at: Size) -> Bool {
  @party(who).all(member => @suits(member, at))
}

fn Model.is_marked(self, who: Size) -> Bool {
  @party(who).any(member => @animals[member].is_settling_in)
}

pub fn Model.must_stay(self, who: Size) -> Bool {
  @is_marked(who)
    and @animals[who].home is some(at)
    and @party(who).all(member => @is_safe(member, at))
    and @party(who).size <= @homes[at].places
}

pub fn Model.may_enter(self, who: Size, to: Size) -> Bool {
  @animals[who].home != to and @fits(who, to) and not @must_stay(who)
}

pub fn Model.may_make_room(self, who: Size, to: Size) -> Bool {
  @animals[who].home is not none and @may_enter(who, to) and not @is_marked(who)
}

// The shelter once `who` has joined, whether or not it may. No animal has `new_bond` yet.
pub fn Model.with_joined(self, who: Size, companion: Size, new_bond: Int) -> Model {
  var after = copy self
  bond: Int = @animals[companion].bond else new_bond
  for member in [companion, who] { after.animals[member].bond = bond }
  after.animals[who].home = @animals[companion].home
  after
}

// The code of the 409, if the join gets one.
pub fn Model.join_refusal(self, who: Size, companion: Size) -> Text? {
  to = @animals[companion].home
  if @animals[who].bond is not none { return "already_bonded" }
  if @party(companion).size == 12 { return "bond_full" }
  if @animals[who].home == to { return none }
  if @must_stay(who) { return "settling_in" }
  if @with_joined(who, companion, new_bond: -1).has_concern(who) { "does_not_fit" } else { none }
}

pub fn Model.has_concern(self, who: Size) -> Bool {
  @animals[who].home is some(at) and not @suits(who, at)
}

fn Model.can_place(edit self, moves: Int) -> Bool {
  for to in 0..@homes.size {
    if @may_enter(0, to) { return true }
  }

  if moves == 0 { return false }
  for who in 1..@animals.size {
    for to in 0..@homes.size {
      if not @may_make_room(who, to) { continue }
      from = @animals[who].home
      @send(who, to)
      works = @can_place(moves - 1)
      @send(who, from)
      if works { return true }
    }
  }

  false
}

pub fn Model.fewest_moves(edit self) -> Int? {
  for moves in 0..=3 {
    if @can_place(moves) { return moves }
  }

  none
}

const species: List<Species> = [:dog, :cat, :rabbit, :bird]

fn some_of<T: Copy + Owned>(edit rng: random.Rng, choices: [T], percent: Int) -> List<T> {
  var chosen = List<T>()
  for one in choices {
    if rng.below(100) < percent { chosen.push(one) }
  }

  chosen
}

// Returns every size of these species.
fn kinds_of(chosen: [Species]) -> List<Kind> {
  chosen.flat_map(one => BodySize.all.map(size => Kind { species: one, size }))
}

fn some_species(edit rng: random.Rng, percent: Int) -> List<Kind> {
  kinds_of(some_of(edit rng, species, percent))
}

fn random_animal(edit rng: random.Rng, percent_avoided: Int) -> ModelAnimal {
  ModelAnimal {
    kind: Kind { species: species[rng.below(species.size)], size: :small },
    avoids: some_species(edit rng, percent_avoided),
    needs_room: rng.below(4) == 0,
    is_settling_in: rng.below(8) == 0,
  }
}

// Animals are put in homes without regard to the rules, as if the households had changed since.
fn random_model(edit rng: random.Rng) -> Model {
  var model = Model { homes: [], animals: [random_animal(edit rng, 50)] }
  for at in 0..2 + rng.below(7) {
    places = 1 + rng.below(3)
    pets: List<ModelAnimal> = if rng.below(5) == 0 { [random_animal(edit rng, 15)] } else { [] }
    model.homes.push(ModelHome {
      accepts: some_species(edit rng, 60),
      places,
      rooms: rng.below(3),
      pets,
    })

    for _ in 0..max(places + [-2, -1, -1, 0, 0, 0, 0, 1][rng.below(8)], 0) {
      model.animals.push(ModelAnimal { ..random_animal(edit rng, 15), home: at })
    }
  }

  if rng.below(3) == 0 {
    model.animals[0].home = rng.below(model.homes.size)
    model.animals[0].is_settling_in = rng.below(2) == 0
  }

  model
}

// What `random_model` leaves out. With all of these at once few chains are long, so they're also
// tried one at a time.
pub type Twist = others_waiting | more_pets | sizes | needs | children | loners | standings

const needs: List<Need> = [:medication, :recovery]

fn ModelAnimal.add_twist(edit self, twist: Twist, edit rng: random.Rng) {
  match twist {
    :sizes => {
      @kind.size = BodySize.all[rng.below(3)]
      @avoids = some_of(edit rng, @avoids, 70)
    }
    :needs => @needs = some_of(edit rng, needs, 25)
    :children => @min_child_age = [0, 0, 0, 5, 6, 18][rng.below(6)]
    :loners => @is_loner = rng.below(7) == 0
    :standings | :more_pets | :others_waiting => {}
  }
}

fn ModelHome.add_twist(edit self, twist: Twist, edit rng: random.Rng) {
  match twist {
    :sizes => @accepts = some_of(edit rng, @accepts, 80)
    :needs => @meets = some_of(edit rng, needs, 65)
    :children => @child_ages = some_of(edit rng, [17, 0, 6, 5], 15)
    :standings => if rng.below(3) == 0 { @standing = Standing.all[rng.below(Standing.all.size)] }
    :more_pets => while rng.below(3) == 0 and @pets.size < 3 {
      @pets.push(random_animal(edit rng, 15))
    }
    :loners | :others_waiting => {}
  }

  for edit pet in @pets { pet.add_twist(twist, edit rng) }
}

fn Model.add_twist(edit self, twist: Twist, edit rng: random.Rng) {
  if twist == :others_waiting { @animals.push(random_animal(edit rng, 50)) }
  for edit site in @homes { site.add_twist(twist, edit rng) }
  for edit one in @animals { one.add_twist(twist, edit rng) }
}

pub fn twisted_model(edit rng: random.Rng, twists: [Twist]) -> Model {
  var model = random_model(edit rng)
  for twist in twists { model.add_twist(twist, edit rng) }
  model
}

// Bonds some animals to others in the same place, and gives some new mates. Their homes mostly grow
// to match, so that about as many stay full.
pub fn Model.add_bonds(edit self, edit rng: random.Rng) {
  for who in 0..@animals.size {
    if @animals[who].bond is not none or rng.below(5) < 3 { continue }
    me = copy @animals[who]
    neighbor = @animals[..who].find_where(other => other.home == me.home)
    if neighbor is some(other) and rng.below(2) == 0 {
      bond: Int = @animals[other].bond else who
      for member in [who, other] { @animals[member].bond = bond }
      continue
    }

    @animals[who].bond = who
    for _ in 0..[1, 1, 2][rng.below(3)] {
      stranger = random_animal(edit rng, 15)
      like = if rng.below(3) == 0 { stranger } else { me }
      @animals.push(ModelAnimal {
        ..like,
        needs_room: stranger.needs_room,
        is_settling_in: rng.below(16) == 0,
        home: me.home,
        bond: who,
      })

      if me.home is some(at) and rng.below(8) != 0 { @homes[at].places += 1 }
    }
  }

  for edit site in @homes { site.places += [0, 0, 0, 1][rng.below(4)] }
}

// A few homes of cats and dogs that are full or nearly so, where bonds are large and rooms are
// short. Here chains turn on just how many places and rooms each move frees.
pub fn tight_model(edit rng: random.Rng) -> Model {
  var model = Model { homes: [], animals: [] }
  percent_with_room = [0, 30, 100][rng.below(3)]
  model.add_party(1 + rng.below(4), none, percent_with_room, edit rng)
  for at in 0..2 + rng.below(3) {
    for _ in 0..rng.below(4) {
      model.add_party([1, 1, 2, 3][rng.below(4)], at, percent_with_room, edit rng)
    }

    model.homes.push(ModelHome {
      accepts: if rng.below(4) == 0 { kinds_of([:cat]) } else { kinds_of([:dog, :cat]) },
      places: max(model.fosters_in(at) + [0, 0, 1, 1, 2][rng.below(5)], 1),
      rooms: rooms_taken_by(model.animals.filter(one => one.home == at)) + rng.below(2),
      pets: [],
    })
  }

  model
}

fn Model.add_party(
  edit self,
  size: Int,
  home: Size?,
  percent_with_room: Int,
  edit rng: random.Rng,
) {
  member = ModelAnimal {
    kind: Kind { species: species[rng.below(2)], size: :small },
    avoids: kinds_of(some_of(edit rng, species[..2], 10)),
    needs_room: rng.below(100) < percent_with_room,
    home,
    bond: if size > 1 { @animals.size } else { none },
  }

  @animals.grow_by(size, member)
}

// Its animals are all of one or two sorts.
pub fn Model.add_full_home(edit self, places: Int, edit rng: random.Rng) {
  at = @homes.size
  for _ in 0..2 { @add_party(1, at, percent_with_room: 30, edit rng) }
  @animals.grow_by(places - 2, copy @animals[@animals.size - 1])
  rooms = rooms_taken_by(@animals.filter(one => one.home == at))
  @homes.push(ModelHome { accepts: kinds_of(species[..2]), places, rooms, pets: [] })
}

// Adds homes that are just like this one, with animals that are just like its own.
pub fn Model.copy_home(edit self, at: Size, copies: Int) {
  fosters = @animals.filter(one => one.home == at)
  for _ in 0..copies {
    first = @animals.size
    for one in fosters {
      bond: Int? = one.bond.map(_ => {
        first + (fosters.find_where(mate => mate.bond == one.bond) else panic("it's one itself"))
      })

      @animals.push(ModelAnimal { ..one, home: @homes.size, bond })
    }

    @homes.push(copy @homes[at])
  }
}

// Changes at most one thing about that home, or about one animal in it.
pub fn Model.alter_last_home(edit self, edit rng: random.Rng) {
  edit site = @homes[@homes.size - 1]
  edit one = @animals[@animals.size - 1]
  match rng.below(7) {
    0 => site.places += 1
    1 => site.rooms += 1
    2 => site.accepts = kinds_of(species)
    3 => one.avoids = []
    4 => one.needs_room = false
    5 => one.kind.species = :cat
    else => {}
  }
}

fn groups_of(kinds: [Kind]) -> List<Group> {
  species.filter_map(one => {
    sizes = kinds.filter(kind => kind.species == one).map(kind => kind.size)
    if sizes.is_empty() { none } else { Group { species: one, sizes } }
  })
}

pub fn ModelAnimal.profile(self) -> Profile {
  Profile {
    name: @kind.species.name,
    species: @kind.species,
    size: @kind.size,
    needs: @needs,
    restrictions: Restrictions {
      not_with: groups_of(@avoids),
      only_animal: @is_loner,
      separate_room: @needs_room,
      min_child_age: @min_child_age,
    },
  }
}

// A child of an even age has a birthday today, and the others tomorrow.
fn child_aged(age: Int, today: time.Date) -> Child {
  born = if age % 2 == 0 {
    today.plus_months(-12 * age)
  } else {
    today.plus_months(-12 * (age + 1))?.plus_days(1)
  }

  Child { born: born else panic("that's a date") }
}

pub fn ModelHome.home(self, now: Moment, soon: Duration = 1ms) -> Home {
  household = Household {
    name: "Okafor",
    separate_rooms: @rooms,
    children: @child_ages.map(age => child_aged(age, time.date(now))),
    pets: @pets.map(pet => pet.profile()),
  }

  grant = Grant {
    lapses_at: now + 24h,
    places: @places,
    accepts: groups_of(@accepts),
    needs: @meets,
  }

  outcome: Outcome = match @standing {
    :approved => :passed(grant)
    :about_to_lapse => :passed(Grant { ..grant, lapses_at: now + soon })
    :just_lapsed => :passed(Grant { ..grant, lapses_at: now })
    :failed => :failed
    :never_inspected => return Home { household }
  }

  Home {
    household,
    inspection: Inspection { inspected_at: now - 24h, recorded_by: "ann", outcome },
  }
}

pub fn Model.state(self, now: Moment) -> State {
  var state = State {}
  for at, site in @homes { state.homes.put("{at}", site.home(now)) }
  for who, one in @animals {
    home_id = one.home.map(at => "{at}")
    state.animals.put("{who}", Animal {
      profile: one.profile(),
      home_id,
      is_settling_in: one.is_settling_in,
      bond_id: one.bond.map(bond => "{bond}"),
    })

    // A bond's order isn't that of its members' ids.
    if one.bond is some(bond) {
      state.bonds.put("{bond}", Bond {
        animal_ids: @party(who).reversed().map(member => "{member}"),
      })
    }
  }

  state
}
