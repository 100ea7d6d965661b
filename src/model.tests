// A slow, plain model of the shelter. It's written from the rules, and calls none of the program's
// code. model_draws.tests makes shelters to try it on, and model_state.tests gives them to the
// program.
import ./animals { Kind, Need }

pub type Standing = approved | about_to_lapse | just_lapsed | failed | never_inspected

pub data ModelHome {
  accepts: List<Kind>,
  places: Int,
  rooms: Int,
  pets: List<ModelAnimal>,
  meets: List<Need> = [],
  child_ages: List<Int> = [],
  standing: Standing = :approved,
}

pub data ModelAnimal {
  kind: Kind,
  avoids: List<Kind>,
  needs_room: Bool,
  needs: List<Need> = [],
  min_child_age: Int = 0,
  is_loner: Bool = false,
  is_settling_in: Bool = false,
  home: Size? = none,
  bond: Int? = none,
}

// The first animal is the newcomer.
pub data Model { homes: List<ModelHome>, animals: List<ModelAnimal> }

fn ModelAnimal.minds(self, other: ModelAnimal) -> Bool { @is_loner or @avoids.has(other.kind) }

// Whether these are one animal, or are bonded.
fn Model.go_together(self, a: Size, b: Size) -> Bool {
  a == b or (@animals[a].bond is not none and @animals[a].bond == @animals[b].bond)
}

pub fn Model.party(self, who: Size) -> List<Size> {
  var found = List<Size>()
  for other in 0..@animals.size {
    if @go_together(who, other) { found.push(other) }
  }

  found
}

pub fn Model.send(edit self, who: Size, to: Size?) {
  for member in @party(who) { @animals[member].home = to }
}

fn Model.housemates(self, who: Size, at: Size) -> List<ModelAnimal> {
  var others = copy @homes[at].pets
  for index, other in @animals {
    if other.home == at and not @go_together(who, index) { others.push(other) }
  }

  others
}

pub fn rooms_taken_by(housemates: [ModelAnimal]) -> Int {
  var rooms = 0, bonds_with_room = Set<Int>()
  for one in housemates {
    if not one.needs_room { continue }
    if one.bond is some(bond) { bonds_with_room.add(bond) } else { rooms += 1 }
  }

  rooms + bonds_with_room.size
}

fn Model.is_safe(self, who: Size, at: Size) -> Bool {
  (me, site) = (@animals[who], @homes[at])
  site.standing is :approved | :about_to_lapse
    and site.accepts.has(me.kind)
    and me.needs.all(need => site.meets.has(need))
    and site.child_ages.all(age => age >= me.min_child_age)
    and @housemates(who, at).all(other => not me.minds(other) and not other.minds(me))
    and (not me.needs_room or site.pets.count(pet => pet.needs_room) < site.rooms)
}

pub fn Model.fosters_in(self, at: Size) -> Int { @animals.count(one => one.home == at) }

// Whether nothing about this one animal keeps its party out. The home may be their own.
pub fn Model.suits(self, who: Size, at: Size) -> Bool {
  me = @animals[who]
  @fosters_in(at) + (if me.home == at { 0 } else { @party(who).size }) <= @homes[at].places
    and @is_safe(who, at)
    and (not me.needs_room or rooms_taken_by(@housemates(who, at)) < @homes[at].rooms)
}

pub fn Model.fits(self, who: Size, at: Size) -> Bool {
  @party(who).all(member => @suits(member, at))
}

fn Model.is_marked(self, who: Size) -> Bool {
  @party(who).any(member => @animals[member].is_settling_in)
}

pub fn Model.must_stay(self, who: Size) -> Bool {
  @is_marked(who)
    and @animals[who].home is some(at)
    and @party(who).all(member => @is_safe(member, at))
    and @party(who).size <= @homes[at].places
}

pub fn Model.may_enter(self, who: Size, to: Size) -> Bool {
  @animals[who].home != to and @fits(who, to) and not @must_stay(who)
}

pub fn Model.may_make_room(self, who: Size, to: Size) -> Bool {
  @animals[who].home is not none and @may_enter(who, to) and not @is_marked(who)
}

// The shelter once `who` has joined, whether or not it may. No animal has `new_bond` yet.
pub fn Model.with_joined(self, who: Size, companion: Size, new_bond: Int) -> Model {
  var after = copy self
  bond: Int = @animals[companion].bond else new_bond
  for member in [companion, who] { after.animals[member].bond = bond }
  after.animals[who].home = @animals[companion].home
  after
}

// The code of the 409, if the join gets one.
pub fn Model.join_refusal(self, who: Size, companion: Size) -> Text? {
  to = @animals[companion].home
  if @animals[who].bond is not none { return "already_bonded" }
  if @party(companion).size == 12 { return "bond_full" }
  if @animals[who].home == to { return none }
  if @must_stay(who) { return "settling_in" }
  if @with_joined(who, companion, new_bond: -1).has_concern(who) { "does_not_fit" } else { none }
}

pub fn Model.has_concern(self, who: Size) -> Bool {
  @animals[who].home is some(at) and not @suits(who, at)
}

fn Model.can_place(edit self, moves: Int) -> Bool {
  for to in 0..@homes.size {
    if @may_enter(0, to) { return true }
  }

  if moves == 0 { return false }
  for who in 1..@animals.size {
    for to in 0..@homes.size {
      if not @may_make_room(who, to) { continue }
      from = @animals[who].home
      @send(who, to)
      works = @can_place(moves - 1)
      @send(who, from)
      if works { return true }
    }
  }

  false
}

pub fn Model.fewest_moves(edit self) -> Int? {
  for moves in 0..=3 {
    if @can_place(moves) { return moves }
  }

  none
}
