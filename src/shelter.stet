// The shelter as a plain list of animals, for claims alone. It calls none of the code that it
// judges, and uses no index.
part proofs/shelter, proofs/joins

import server/store
import ./animals { Animal, Foster, Party }
import ./homes { Home }
import ./safety

pub data Entry { id: Text, animal: Animal }
pub spec data Shelter { homes: store.Table<Text, Home>, animals: [Entry] }

pub spec fn is_in(animal: Animal, home_id: Str) -> Bool {
  animal.home_id is some(id) and id == home_id
}

pub spec fn has_bond(animal: Animal, bond_id: Str) -> Bool {
  animal.bond_id is some(id) and id == bond_id
}

pub spec fn Shelter.animal(self, id: Str) -> Animal? {
  at = try @animals.find_where(entry => entry.id == id)
  @animals[at].animal
}

pub spec fn party_of(id: Str, animal: Animal) -> Party {
  if animal.bond_id is some(bond_id) { :bond(bond_id) } else { :alone(id) }
}

pub spec fn as_foster(id: Str, animal: Animal) -> Foster {
  Foster {
    id,
    profile: animal.profile,
    party: party_of(id, animal),
    is_settling_in: animal.is_settling_in,
  }
}

pub spec fn Shelter.fosters_in(self, home_id: Str) -> [Foster] {
  @animals
    .filter(entry => is_in(entry.animal, home_id))
    .map(entry => as_foster(entry.id, entry.animal))
}

pub spec fn Shelter.fosters_beside(self, party: Party, home_id: Str) -> [Foster] {
  @fosters_in(home_id).filter(foster => foster.party != party)
}

pub spec fn Shelter.members(self, party: Party) -> [Foster] {
  @animals
    .filter(entry => party_of(entry.id, entry.animal) == party)
    .map(entry => as_foster(entry.id, entry.animal))
}

pub spec fn Shelter.members_in(self, party: Party, home_id: Str) -> [Foster] {
  @fosters_in(home_id).filter(foster => foster.party == party)
}

// Someone in the animal's party is settling in, and their home is safe for them all.
pub spec fn Shelter.must_stay(self, animal_id: Str, now: Moment) -> Bool {
  animal = @animal(animal_id) else return false
  home_id = animal.home_id else return false
  home = @homes.row(home_id) else return false
  party = party_of(animal_id, animal)
  members = @members_in(party, home_id)
  any member in members { member.is_settling_in } and every member in members {
    safety.is_safe(home, @fosters_beside(party, home_id), member.profile, now, members.size)
  }
}

// Whether the second animal is the first, or is bonded to it.
pub spec fn Shelter.goes_with(self, animal_id: Str, other_id: Str) -> Bool {
  @animal(animal_id) is some(animal)
    and @animal(other_id) is some(other)
    and party_of(other_id, other) == party_of(animal_id, animal)
}

pub spec fn Shelter.has_settling_member(self, animal_id: Str) -> Bool {
  any id: Text {
    @goes_with(animal_id, id) and @animal(id)?.is_settling_in == true
  }
}

pub spec fn Shelter.is_with_its_party(self, animal_id: Str) -> Bool {
  every id: Text {
    if @goes_with(animal_id, id) { @animal(id)?.home_id == @animal(animal_id)?.home_id }
  }
}

pub spec fn Shelter.may_move(self, animal_id: Str, to: Str, now: Moment) -> Bool {
  @animal(animal_id) is some(animal)
    and @homes.row(to) is some(home)
    and not is_in(animal, to)
    and @is_with_its_party(animal_id)
    and not @must_stay(animal_id, now)
    and safety.all_fit(home, @fosters_in(to), @members(party_of(animal_id, animal)), now)
}

spec fn moved(entry: Entry, party: Party, to: Str) -> Entry {
  if party_of(entry.id, entry.animal) == party {
    Entry { id: entry.id, animal: Animal { ..entry.animal, home_id: to } }
  } else {
    entry
  }
}

// The shelter once this animal's party has gone to this home.
pub spec fn Shelter.with_moved(self, animal_id: Str, to: Str) -> Shelter {
  animal = @animal(animal_id) else return self
  Shelter {
    homes: @homes,
    animals: @animals.map(entry => moved(entry, party_of(animal_id, animal), to)),
  }
}

// The animal is with the companion already. Or else it's free to leave, and fits in the companion's
// home, if there is one, as one more of the companion's party.
pub spec fn Shelter.may_move_in_with(self, animal_id: Str, companion_id: Str, now: Moment) -> Bool {
  animal = @animal(animal_id) else return false
  companion = @animal(companion_id) else return false
  if animal.home_id == companion.home_id { return true }
  if @must_stay(animal_id, now) { return false }
  to = companion.home_id else return true
  party = party_of(companion_id, companion)
  @homes.row(to) is some(home)
    and safety.fits(
      home,
      @fosters_beside(party, to),
      animal.profile,
      now,
      @members_in(party, to).size + 1,
    )
}

// The animal is fostered, and nothing about it would keep its party out of their own home now.
pub spec fn Shelter.suits(self, animal_id: Str, now: Moment) -> Bool {
  animal = @animal(animal_id) else return false
  home_id = animal.home_id else return false
  home = @homes.row(home_id) else return false
  party = party_of(animal_id, animal)
  safety.fits(
    home,
    @fosters_beside(party, home_id),
    animal.profile,
    now,
    @members_in(party, home_id).size,
  )
}

pub spec fn Shelter.is_sorted(self) -> Bool { @animals.strictly_sorted((a, b) => a.id < b.id) }

pub spec fn Shelter.has_unique_ids(self) -> Bool {
  every j in 0..@animals.size {
    every i in 0..j { @animals[i].id != @animals[j].id }
  }
}

// Since `earlier`, this animal has only moved if it was free to, and to a home that suits it.
// Nobody else's move has stopped its home from suiting it, or given it a reason to leave while it
// settles.
spec fn Shelter.has_spared(self, id: Str, earlier: Shelter, now: Moment) -> Bool {
  has_moved = @animal(id)?.home_id != earlier.animal(id)?.home_id
  (if has_moved or earlier.suits(id, now) { @suits(id, now) } else { true })
    and (if earlier.must_stay(id, now) { not has_moved and @must_stay(id, now) } else { true })
}

pub spec fn Shelter.has_harmed_nobody(self, earlier: Shelter, now: Moment) -> Bool {
  every id: Text { @has_spared(id, earlier, now) }
}

// Since `earlier`, no bond has changed or been parted, and whoever has moved is with its party.
pub spec fn Shelter.has_parted_nobody(self, earlier: Shelter) -> Bool {
  every id: Text {
    @animal(id).map(animal => animal.bond_id) == earlier.animal(id).map(animal => animal.bond_id)
      and (if @animal(id)?.home_id != earlier.animal(id)?.home_id or earlier.is_with_its_party(id) {
        @is_with_its_party(id)
      } else {
        true
      })
  }
}

pub proof fn move_harms_nobody(start: Shelter, animal_id: Str, to: Str, now: Moment) {
  require start.has_unique_ids(), start.may_move(animal_id, to, now)
  claim start.with_moved(animal_id, to).has_harmed_nobody(start, now)

  prove every id: Text { start.with_moved(animal_id, to).has_spared(id, start, now) } by {
    if start.goes_with(animal_id, id) {
      mover_is_suited(start, animal_id, to, id, now)
    } else {
      other_is_unharmed(start, animal_id, to, id, now)
    }
  }
}
