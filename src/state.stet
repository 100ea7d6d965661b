// The stored data, and the rules that every change to it follows.
import server/saved_state { Tx }
import server/store
import ./animals { Animal, Bond, Foster, Party }
import ./fit { Obstacle }
import ./homes { Home }
import ./inspections { Inspection }
import ./revisions
import ./safety
import ./shelter { Entry, Shelter, has_bond, is_in, party_of }

pub type State {
  pub homes: store.Table<Text, Home> = store.Table(),
  pub animals: store.Table<Text, Animal, store.InMemory, AnimalIndexes> = store.Table(),
  pub bonds: store.Table<Text, Bond> = store.Table(),

  // Every inspection, by its home, its time and an id of its own.
  pub inspections: store.Table<(Text, Moment, Text), Inspection> = store.Table(),
}

pub State is store.Tables

pub const database = saved_state.Database<State>.new()

pub data AnimalIndexes { pub home: store.Index<Text>, pub bond: store.Index<Text> }

pub AnimalIndexes is store.Indexes<Text, Animal> {
  fn add_keys(edit self, _id: Text, animal: Animal) {
    if animal.home_id is some(home_id) { @home.add(home_id) }
    if animal.bond_id is some(bond_id) { @bond.add(bond_id) }
  }
}

pub spec fn State.shelter(self) -> Shelter {
  claim result.has_unique_ids() and result.is_sorted()
  claim every id: Text { identical(result.animal(id), @animals.row(id)) }

  Shelter {
    homes: @homes,
    animals: @animals.entries().map(entry => Entry { id: entry.0, animal: entry.1 }),
  }
}

// The shelter's animals in a home, each with its id.
pub fn State.placed_in(self, home_id: Str) -> List<(Text, Animal)> {
  claim every entry in result {
    @animals.row(entry.0) == some(entry.1) and entry.1.home_id is some(id) and id == home_id
  }

  claim every id: Text {
    if @animals.row(id) is some(row) and row.home_id is some(its_home) and its_home == home_id {
      result.has((id, row))
    }
  }

  claim identical(result, @animals.entries().filter(entry => is_in(entry.1, home_id)))

  found = @animals.all_with_key(it => it.home, home_id).to_list()
  spec wanted = @animals.entries().filter(entry => is_in(entry.1, home_id))
  prove wanted.strictly_sorted((a, b) => a.0 < b.0)
  prove every entry in wanted {
    @animals.row(entry.0) == some(entry.1) and is_in(entry.1, home_id)
  }

  prove every entry in wanted { found.has(entry) }
  proof same_members_sorted(found, wanted, (a, b) => a.0 < b.0)
  found
}

pub fn State.fosters_in(self, home_id: Str) -> List<Foster> {
  claim identical(result, @shelter().fosters_in(home_id))
  claim @animals.rows_with(it => it.home, home_id).size() == result.size

  proof shelter.pick_from_original(
    @animals.entries(),
    entry => Entry { id: entry.0, animal: entry.1 },
    entry => is_in(entry.animal, home_id),
    entry => shelter.as_foster(entry.id, entry.animal),
    entry => is_in(entry.1, home_id),
    entry => Foster.of(entry.0, entry.1),
  )
  @placed_in(home_id).map(((id, animal)) => Foster.of(id, animal))
}

// The animal and any that it's bonded to.
pub fn State.party_members(self, animal_id: Str) -> List<Foster> {
  require @animals.has(animal_id)

  claim @animals.row(animal_id) is some(row)
    and identical(result, @shelter().members(party_of(animal_id, row)))
  claim @shelter().is_with_its_party(animal_id)
  claim every member in result {
    @shelter().goes_with(animal_id, member.id)
      and @animals.row(member.id) is some(its)
      and member == shelter.as_foster(member.id, its)
  }

  claim every id: Text {
    if @shelter().goes_with(animal_id, id) and @animals.row(id) is some(its) {
      result.has(shelter.as_foster(id, its))
    }
  }

  animal = @animals.get(animal_id) else panic("the caller has found it")
  proof shelter.members_go_together(@shelter(), animal_id, animal)
  bond_id = animal.bond_id else return [Foster.of(animal_id, animal)]
  if not @is_all_at(bond_id, animal.home_id) { panic("a rule keeps a bond in one place") }
  proof shelter.pick_from_original(
    @animals.entries(),
    entry => Entry { id: entry.0, animal: entry.1 },
    entry => party_of(entry.id, entry.animal) == party_of(animal_id, animal),
    entry => shelter.as_foster(entry.id, entry.animal),
    entry => has_bond(entry.1, bond_id),
    entry => Foster.of(entry.0, entry.1),
  )
  @bonded_by(bond_id).map(((id, member)) => Foster.of(id, member))
}

// The ids in the animal's bond, in the bond's order, or else just the animal's own.
pub fn State.party_ids(self, animal_id: Str, animal: Animal) -> List<Text> {
  bond_id = animal.bond_id else return [animal_id]
  @bonds.get(bond_id)?.animal_ids else panic("a rule keeps each member's bond")
}

pub fn State.bonded_by(self, bond_id: Str) -> List<(Text, Animal)> {
  claim every entry in result {
    @animals.row(entry.0) == some(entry.1) and has_bond(entry.1, bond_id)
  }

  claim every id: Text {
    if @animals.row(id) is some(row) and has_bond(row, bond_id) { result.has((id, row)) }
  }

  claim identical(result, @animals.entries().filter(entry => has_bond(entry.1, bond_id)))

  found = @animals.all_with_key(it => it.bond, bond_id).to_list()
  spec wanted = @animals.entries().filter(entry => has_bond(entry.1, bond_id))
  prove wanted.strictly_sorted((a, b) => a.0 < b.0)
  prove every entry in wanted {
    @animals.row(entry.0) == some(entry.1) and has_bond(entry.1, bond_id)
  }

  prove every entry in wanted { found.has(entry) }
  proof same_members_sorted(found, wanted, (a, b) => a.0 < b.0)
  found
}

fn State.is_all_at(self, bond_id: Str, home_id: Text?) -> Bool {
  claim result == every id: Text {
    if @animals.row(id) is some(row) and has_bond(row, bond_id) { row.home_id == home_id }
  }

  @bonded_by(bond_id).all(((_, member)) => member.home_id == home_id)
}

// The fostered animals in a home that are of one party, and those that they share it with.
pub data Housemates { members: List<Foster> = [], others: List<Foster> = [] }

pub fn State.housemates(self, party: Party, home_id: Str) -> Housemates {
  claim identical(result.members, @shelter().members_in(party, home_id))
  claim identical(result.others, @shelter().fosters_beside(party, home_id))
  claim every id: Text {
    if @animals.row(id) is some(row) and row.lives_in(home_id) and party_of(id, row) != party {
      any other in result.others { other.profile == row.profile }
    }
  }

  claim every other in result.others {
    other.party != party and any entry in @placed_in(home_id) {
      entry.0 == other.id and entry.1.profile == other.profile
    }
  }

  prove every id: Text {
    if @animals.row(id) is some(row) and row.lives_in(home_id) and party_of(id, row) != party {
      @shelter().fosters_beside(party, home_id).has(shelter.as_foster(id, row))
    }
  } by {
    shelter.is_among_members(@shelter(), id)
  }

  var found = Housemates {}
  for foster in take @fosters_in(home_id) {
    if foster.party == party { found.members.push(foster) } else { found.others.push(foster) }
  }

  found
}

// Returns the reasons why a fostered animal wouldn't be placed in its own home now, along with any
// that it's bonded to.
pub fn State.concerns(self, animal_id: Str, now: Moment) -> List<Obstacle> {
  claim if @animals.row(animal_id) is some(row)
      and row.home_id is some(id)
      and @homes.row(id) is some(its_home) {
    beside = @shelter().fosters_beside(party_of(animal_id, row), id)
    size = @shelter().members_in(party_of(animal_id, row), id).size
    result.is_empty() == safety.fits(its_home, beside, row.profile, now, size)
      and safety.are_the_obstacles(result, its_home, beside, row.profile, now, size)
  } else {
    result.is_empty()
  }

  animal = @animals.get(animal_id) else return []
  home_id = animal.home_id else return []
  home = @homes.get(home_id) else panic("a home isn't removed while it fosters an animal")
  Housemates { members, others } = @housemates(animal.party(animal_id), home_id)
  fit.obstacles(home, others, animal.profile, now, members.size)
}

// An animal that's settling in has to stay where it is, and so do any that it's bonded to, unless
// that has become unsafe for one of them. A home that's merely short of room for all its fostered
// animals doesn't count.
pub fn State.must_stay(self, animal_id: Str, now: Moment) -> Bool {
  claim result == @shelter().must_stay(animal_id, now)

  // The harm: no animal is held in a home that wouldn't take its party even with no other fosters.
  claim if result {
    @animals.row(animal_id) is some(row)
      and row.home_id is some(id)
      and @homes.row(id) is some(its_home)
      and safety.fits(
        its_home,
        [],
        row.profile,
        now,
        @shelter().members_in(party_of(animal_id, row), id).size,
      )
  }

  animal = @animals.get(animal_id) else return false
  home_id = animal.home_id else return false
  home = @homes.get(home_id) else return false
  Housemates { members, others } = @housemates(animal.party(animal_id), home_id)
  proof shelter.is_among_members(@shelter(), animal_id)
  members.any(member => member.is_settling_in)
    and members.all(member => fit.is_safe(home, others, member.profile, now, members.size))
}

// Whether this is the key of the home's latest inspection. Of two with the same time, the one with
// the later id is a correction.
spec fn State.is_latest(self, key: (Text, Moment, Text), home_id: Str) -> Bool {
  key.0 == home_id and @inspections.row(key) is not none and every other: (Text, Moment, Text) {
    if other.0 == home_id and @inspections.row(other) is not none {
      other.1 < key.1 or (other.1 == key.1 and other.2 <= key.2)
    }
  }
}

fn State.latest_inspection(self, home_id: Str) -> Inspection? {
  claim if result is none {
    every key: (Text, Moment, Text) { key.0 != home_id or @inspections.row(key) is none }
  } else {
    any key: (Text, Moment, Text) { @is_latest(key, home_id) and @inspections.row(key) == result }
  }

  for row in @inspections.all().under(home_id).reversed() { return row.value() }
  none
}

// `id` comes from `tx.new_id()`, and so sorts after those of the inspections that were entered
// earlier. An old report that's entered late doesn't displace a newer one.
pub fn State.record_inspection(edit self, home_id: Str, id: Str, inspection: Inspection) {
  require @homes.has(home_id)

  // The inspection is filed, and nothing else changes but which one counts for this home.
  claim @inspections.row((home_id, inspection.inspected_at, id)) == some(inspection)
  claim @inspections.differs_only_at(old @inspections, (home_id, inspection.inspected_at, id))
  claim @homes.differs_only_at(old @homes, home_id) and identical(@animals, old @animals)
  claim @homes.row(home_id)?.household == (old @homes).row(home_id)?.household
  claim every key: (Text, Moment, Text) {
    if @is_latest(key, home_id) { @homes.row(home_id)?.inspection == @inspections.row(key) }
  }

  @inspections.insert((home_id, inspection.inspected_at, id), inspection)
  latest = @latest_inspection(home_id)
  _ = @homes.update(home_id, home => { home.inspection = latest })
}

// Whether the bond lists the animal if, and only if, the animal has the bond's id.
fn State.agrees_on(self, bond_id: Str, animal_id: Str) -> Bool {
  (@bonds.get(bond_id) is some(bond) and bond.animal_ids.has(animal_id))
    == (@animals.get(animal_id)?.bond_id is some(id) and id == bond_id)
}

pub State is saved_state.Stored {
  // These are proved of every route, including any that is added later. They also run after every
  // change, and if one is broken, nothing is saved.
  fn rules(before: State, after: State, edit tx: Tx) {
    // A new table won't compile until it's listed here. Give it a rule, or write `name: _`.
    State { homes, animals, bonds, inspections } = after

    // Only an arrival is judged. A home may stop suiting an animal that's already there.
    arrivals_fit = animals.all_changes(before.animals, (id, was, row) => {
      animal = row else return true
      home_id = animal.home_id else return true
      if was?.home_id == animal.home_id { return true }
      homes.has(home_id) and after.concerns(id, tx.now).is_empty()
    })

    kept_arrivals_fit = tx.keeps_rule("an animal arrives only where it fits", arrivals_fit)
    proved require kept_arrivals_fit

    settling_stay = animals.all_changes(before.animals, (id, was, row) => {
      row is none or was?.home_id == row?.home_id or not before.must_stay(id, tx.now)
    })

    kept_settling_stay =
      tx.keeps_rule("an animal that's settling in stays, unless that's unsafe", settling_stay)
    proved require kept_settling_stay

    bonds_together = animals.all_changes(before.animals, (_, was, row) => {
      animal = row else return true
      bond_id = animal.bond_id else return true
      (was?.bond_id == animal.bond_id and was?.home_id == animal.home_id)
        or after.is_all_at(bond_id, animal.home_id)
    })

    kept_bonds_together = tx.keeps_rule("bonded animals are in the same place", bonds_together)
    proved require kept_bonds_together

    // This can be broken from either table.
    members_listed = animals.all_changes(before.animals, (id, was, row) => {
      was?.bond_id == row?.bond_id
        or ((was?.bond_id is not some(left) or after.agrees_on(left, id))
          and (row?.bond_id is not some(joined) or after.agrees_on(joined, id)))
    })
      and bonds.all_changes(before.bonds, (id, was, row) => {
        listed: List<Text> = was?.animal_ids else []
        lists: List<Text> = row?.animal_ids else []
        listed.all(member => lists.has(member) or after.agrees_on(id, member))
          and lists.all(member => listed.has(member) or after.agrees_on(id, member))
      })

    kept_members_listed = tx.keeps_rule("a bond lists just its members", members_listed)
    proved require kept_members_listed

    none_stranded = homes.all_changes(before.homes, (id, _, home) => {
      home is not none or animals.count_by(it => it.home, id) == 0
    })

    kept_none_stranded =
      tx.keeps_rule("a home isn't removed while it fosters an animal", none_stranded)
    proved require kept_none_stranded

    // This can be broken from either table. It also leaves no inspection without a home.
    latest_counts = homes.all_changes(before.homes, (id, was, home) => {
      was?.inspection == home?.inspection or home?.inspection == after.latest_inspection(id)
    })
      and inspections.all_changes(before.inspections, ((home_id, _, _), _, _) => {
        homes.get(home_id)?.inspection == after.latest_inspection(home_id)
      })

    kept_latest_counts = tx.keeps_rule("a home goes by its latest inspection", latest_counts)
    proved require kept_latest_counts

    filed_by_time = inspections.all_changes(before.inspections, ((_, time, _), _, row) => {
      inspection = row else return true
      inspection.inspected_at == time
    })

    kept_filed_by_time = tx.keeps_rule("an inspection is filed under its own time", filed_by_time)
    proved require kept_filed_by_time

    edits_show = homes.all_changes(before.homes, (_, was, row) => {
      (some(earlier), some(home)) = (was, row) else return true
      revisions.keeps_up(earlier.household != home.household, earlier.revision, home.revision)
    })
      and animals.all_changes(before.animals, (_, was, row) => {
        (some(earlier), some(animal)) = (was, row) else return true
        revisions.keeps_up(earlier.profile != animal.profile, earlier.revision, animal.revision)
      })

    kept_edits_show = tx.keeps_rule("an edit, and nothing else, makes a new revision", edits_show)
    proved require kept_edits_show
  }
}
