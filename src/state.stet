// The stored data, and what can be read from it. state_rules.stet has the rules that every change
// to it follows.
part state_rules

import server/saved_state { Tx }
import server/store
import ./animals { Animal, Bond, Foster, Party }
import ./fit { Obstacle }
import ./homes { Home }
import ./inspections { Inspection }
import ./revisions
import ./safety
import ./shelter { Entry, Shelter, has_bond, is_in, party_of }

pub type State {
  pub homes: store.Table<Text, Home> = store.Table(),
  pub animals: store.Table<Text, Animal, store.InMemory, AnimalIndexes> = store.Table(),
  pub bonds: store.Table<Text, Bond> = store.Table(),

  // Every inspection, by its home, its time and an id of its own.
  pub inspections: store.Table<(Text, Moment, Text), Inspection> = store.Table(),
}

pub State is store.Tables

pub const database = saved_state.Database<State>.new()

pub data AnimalIndexes { pub home: store.Index<Text>, pub bond: store.Index<Text> }

pub AnimalIndexes is store.Indexes<Text, Animal> {
  fn add_keys(edit self, _id: Text, animal: Animal) {
    if animal.home_id is some(home_id) { @home.add(home_id) }
    if animal.bond_id is some(bond_id) { @bond.add(bond_id) }
  }
}

pub spec fn State.shelter(self) -> Shelter {
  claim result.has_unique_ids() and result.is_sorted()
  claim every id: Text { identical(result.animal(id), @animals.row(id)) }

  Shelter {
    homes: @homes,
    animals: @animals.entries().map(entry => Entry { id: entry.0, animal: entry.1 }),
  }
}

// The shelter's animals in a home, each with its id.
pub fn State.placed_in(self, home_id: Str) -> List<(Text, Animal)> {
  claim every entry in result {
    @animals.row(entry.0) == some(entry.1) and entry.1.home_id is some(id) and id == home_id
  }

  claim every id: Text {
    if @animals.row(id) is some(row) and row.home_id is some(its_home) and its_home == home_id {
      result.has((id, row))
    }
  }

  claim identical(result, @animals.entries().filter(entry => is_in(entry.1, home_id)))

  found = @animals.all_with_key(it => it.home, home_id).to_list()
  spec wanted = @animals.entries().filter(entry => is_in(entry.1, home_id))
  prove wanted.strictly_sorted((a, b) => a.0 < b.0)
  prove every entry in wanted {
    @animals.row(entry.0) == some(entry.1) and is_in(entry.1, home_id)
  }

  prove every entry in wanted { found.has(entry) }
  proof same_members_sorted(found, wanted, (a, b) => a.0 < b.0)
  found
}

pub fn State.fosters_in(self, home_id: Str) -> List<Foster> {
  claim identical(result, @shelter().fosters_in(home_id))
  claim @animals.rows_with(it => it.home, home_id).size() == result.size

  proof shelter.pick_from_original(
    @animals.entries(),
    entry => Entry { id: entry.0, animal: entry.1 },
    entry => is_in(entry.animal, home_id),
    entry => shelter.as_foster(entry.id, entry.animal),
    entry => is_in(entry.1, home_id),
    entry => Foster.of(entry.0, entry.1),
  )
  @placed_in(home_id).map(((id, animal)) => Foster.of(id, animal))
}

// The animal and any that it's bonded to.
pub fn State.party_members(self, animal_id: Str) -> List<Foster> {
  require @animals.has(animal_id)

  claim @animals.row(animal_id) is some(row)
    and identical(result, @shelter().members(party_of(animal_id, row)))
  claim @shelter().is_with_its_party(animal_id)
  claim every member in result {
    @shelter().goes_with(animal_id, member.id)
      and @animals.row(member.id) is some(its)
      and member == shelter.as_foster(member.id, its)
  }

  claim every id: Text {
    if @shelter().goes_with(animal_id, id) and @animals.row(id) is some(its) {
      result.has(shelter.as_foster(id, its))
    }
  }

  animal = @animals.get(animal_id) else panic("the caller has found it")
  proof shelter.members_go_together(@shelter(), animal_id, animal)
  bond_id = animal.bond_id else return [Foster.of(animal_id, animal)]
  if not @is_all_at(bond_id, animal.home_id) { panic("a rule keeps a bond in one place") }
  proof shelter.pick_from_original(
    @animals.entries(),
    entry => Entry { id: entry.0, animal: entry.1 },
    entry => party_of(entry.id, entry.animal) == party_of(animal_id, animal),
    entry => shelter.as_foster(entry.id, entry.animal),
    entry => has_bond(entry.1, bond_id),
    entry => Foster.of(entry.0, entry.1),
  )
  @bonded_by(bond_id).map(((id, member)) => Foster.of(id, member))
}

// The ids in the animal's bond, in the bond's order, or else just the animal's own.
pub fn State.party_ids(self, animal_id: Str, animal: Animal) -> List<Text> {
  bond_id = animal.bond_id else return [animal_id]
  @bonds.get(bond_id)?.animal_ids else panic("a rule keeps each member's bond")
}

pub fn State.bonded_by(self, bond_id: Str) -> List<(Text, Animal)> {
  claim every entry in result {
    @animals.row(entry.0) == some(entry.1) and has_bond(entry.1, bond_id)
  }

  claim every id: Text {
    if @animals.row(id) is some(row) and has_bond(row, bond_id) { result.has((id, row)) }
  }

  claim identical(result, @animals.entries().filter(entry => has_bond(entry.1, bond_id)))

  found = @animals.all_with_key(it => it.bond, bond_id).to_list()
  spec wanted = @animals.entries().filter(entry => has_bond(entry.1, bond_id))
  prove wanted.strictly_sorted((a, b) => a.0 < b.0)
  prove every entry in wanted {
    @animals.row(entry.0) == some(entry.1) and has_bond(entry.1, bond_id)
  }

  prove every entry in wanted { found.has(entry) }
  proof same_members_sorted(found, wanted, (a, b) => a.0 < b.0)
  found
}

fn State.is_all_at(self, bond_id: Str, home_id: Text?) -> Bool {
  claim result == every id: Text {
    if @animals.row(id) is some(row) and has_bond(row, bond_id) { row.home_id == home_id }
  }

  @bonded_by(bond_id).all(((_, member)) => member.home_id == home_id)
}

// The fostered animals in a home that are of one party, and those that they share it with.
pub data Housemates { members: List<Foster> = [], others: List<Foster> = [] }

pub fn State.housemates(self, party: Party, home_id: Str) -> Housemates {
  claim identical(result.members, @shelter().members_in(party, home_id))
  claim identical(result.others, @shelter().fosters_beside(party, home_id))
  claim every id: Text {
    if @animals.row(id) is some(row) and row.lives_in(home_id) and party_of(id, row) != party {
      any other in result.others { other.profile == row.profile }
    }
  }

  claim every other in result.others {
    other.party != party and any entry in @placed_in(home_id) {
      entry.0 == other.id and entry.1.profile == other.profile
    }
  }

  prove every id: Text {
    if @animals.row(id) is some(row) and row.lives_in(home_id) and party_of(id, row) != party {
      @shelter().fosters_beside(party, home_id).has(shelter.as_foster(id, row))
    }
  } by {
    shelter.is_among_members(@shelter(), id)
  }

  var found = Housemates {}
  for foster in take @fosters_in(home_id) {
    if foster.party == party { found.members.push(foster) } else { found.others.push(foster) }
  }

  found
}

// Returns the reasons why a fostered animal wouldn't be placed in its own home now, along with any
// that it's bonded to.
pub fn State.concerns(self, animal_id: Str, now: Moment) -> List<Obstacle> {
  claim if @animals.row(animal_id) is some(row)
      and row.home_id is some(id)
      and @homes.row(id) is some(its_home) {
    beside = @shelter().fosters_beside(party_of(animal_id, row), id)
    size = @shelter().members_in(party_of(animal_id, row), id).size
    result.is_empty() == safety.fits(its_home, beside, row.profile, now, size)
      and safety.are_the_obstacles(result, its_home, beside, row.profile, now, size)
  } else {
    result.is_empty()
  }

  animal = @animals.get(animal_id) else return []
  home_id = animal.home_id else return []
  home = @homes.get(home_id) else panic("a home isn't removed while it fosters an animal")
  Housemates { members, others } = @housemates(animal.party(animal_id), home_id)
  fit.obstacles(home, others, animal.profile, now, members.size)
}

// An animal that's settling in has to stay where it is, and so do any that it's bonded to, unless
// that has become unsafe for one of them. A home that's merely short of room for all its fostered
// animals doesn't count.
pub fn State.must_stay(self, animal_id: Str, now: Moment) -> Bool {
  claim result == @shelter().must_stay(animal_id, now)

  // The harm: no animal is held in a home that wouldn't take its party even with no other fosters.
  claim if result {
    @animals.row(animal_id) is some(row)
      and row.home_id is some(id)
      and @homes.row(id) is some(its_home)
      and safety.fits(
        its_home,
        [],
        row.profile,
        now,
        @shelter().members_in(party_of(animal_id, row), id).size,
      )
  }

  animal = @animals.get(animal_id) else return false
  home_id = animal.home_id else return false
  home = @homes.get(home_id) else return false
  Housemates { members, others } = @housemates(animal.party(animal_id), home_id)
  proof shelter.is_among_members(@shelter(), animal_id)
  members.any(member => member.is_settling_in)
    and members.all(member => fit.is_safe(home, others, member.profile, now, members.size))
}

// Whether this is the key of the home's latest inspection. Of two with the same time, the one with
// the later id is a correction.
spec fn State.is_latest(self, key: (Text, Moment, Text), home_id: Str) -> Bool {
  key.0 == home_id and @inspections.row(key) is not none and every other: (Text, Moment, Text) {
    if other.0 == home_id and @inspections.row(other) is not none {
      other.1 < key.1 or (other.1 == key.1 and other.2 <= key.2)
    }
  }
}

fn State.latest_inspection(self, home_id: Str) -> Inspection? {
  claim if result is none {
    every key: (Text, Moment, Text) { key.0 != home_id or @inspections.row(key) is none }
  } else {
    any key: (Text, Moment, Text) { @is_latest(key, home_id) and @inspections.row(key) == result }
  }

  for row in @inspections.all().under(home_id).reversed() { return row.value() }
  none
}

// `id` comes from `tx.new_id()`, and so sorts after those of the inspections that were entered
// earlier. An old report that's entered late doesn't displace a newer one.
pub fn State.record_inspection(edit self, home_id: Str, id: Str, inspection: Inspection) {
  proved require @homes.has(home_id)

  // The inspection is filed, and nothing else changes but which one counts for this home.
  claim @inspections.row((home_id, inspection.inspected_at, id)) == some(inspection)
  claim @inspections.differs_only_at(old @inspections, (home_id, inspection.inspected_at, id))
  claim @homes.differs_only_at(old @homes, home_id) and identical(@animals, old @animals)
  claim @homes.row(home_id)?.household == (old @homes).row(home_id)?.household
  claim every key: (Text, Moment, Text) {
    if @is_latest(key, home_id) { @homes.row(home_id)?.inspection == @inspections.row(key) }
  }

  @inspections.insert((home_id, inspection.inspected_at, id), inspection)
  latest = @latest_inspection(home_id)
  _ = @homes.update(home_id, home => { home.inspection = latest })
}
