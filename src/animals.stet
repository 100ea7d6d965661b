// What staff record about an animal, and which animals can live together.
import json { Json }
import ./revisions { Revision }

pub type Name = Text
  where not it.is_blank() and it.char_count() <= 100, "must have 1 to 100 characters"

pub type Species = dog | cat | rabbit | rodent | ferret | bird | reptile
pub type BodySize = small | medium | large

// Care that a home has to be approved to give.
pub type Need = medication | bottle_feeding | recovery | pregnancy | mobility | behavior
pub type Needs = List<Need> where it.size <= 20, "must list at most 20 needs"

pub data Kind is Json { species: Species, size: BodySize }

pub type BodySizes = List<BodySize> where 1 <= it.size <= 3, "must list 1 to 3 sizes"

// Some sizes of one species, such as large dogs.
pub data Group is Json { species: Species, sizes: BodySizes = [:small, :medium, :large] }
pub type Groups = List<Group> where it.size <= 30, "must list at most 30 groups"

// 18 means a home with no children.
pub type ChildAge = Int where 0 <= it <= 18

pub data Restrictions is Json {
  not_with: Groups = [],
  only_animal: Bool = false,
  separate_room: Bool = false,
  min_child_age: ChildAge = 0,
}

// Describes one of the shelter's animals, or a pet that lives in a foster home.
pub data Profile is Json {
  name: Name,
  species: Species,
  size: BodySize,
  needs: Needs = [],
  restrictions: Restrictions = Restrictions {},
}

// One of the shelter's animals. It's at the shelter if it has no `home_id`.
pub data Animal {
  profile: Profile,
  home_id: Text? = none,
  is_settling_in: Bool = false,
  bond_id: Text? = none,
  revision: Revision = "",  // This is the profile's.
}

pub const max_members = 12  // The message below has to spell this out.

pub type MemberIds = List<Text>
  where 2 <= it.size <= max_members and Set.of(it).size == it.size,
    "must list 2 to 12 different ids"

// Animals that stay together, in the order that staff gave. A rule in state_rules.stet keeps them
// the same as those that have its `bond_id`.
pub data Bond { animal_ids: MemberIds }

// Those that move as one: a bond, or an animal that has none. Each case holds the id.
pub type Party = bond(Text) | alone(Text)

pub fn Animal.party(self, id: Str) -> Party {
  if @bond_id is some(bond_id) { :bond(bond_id) } else { :alone(id) }
}

// One of the shelter's animals, apart from where it lives.
pub data Foster { id: Text, profile: Profile, party: Party, is_settling_in: Bool = false }

pub fn Foster.of(id: Str, animal: Animal) -> Foster {
  Foster {
    id,
    profile: animal.profile,
    party: animal.party(id),
    is_settling_in: animal.is_settling_in,
  }
}

pub fn Animal.lives_in(self, home_id: Str) -> Bool { @home_id is some(id) and id == home_id }

pub fn Profile.kind(self) -> Kind { Kind { species: @species, size: @size } }

pub fn includes(groups: [Group], kind: Kind) -> Bool {
  groups.any(group => group.species == kind.species and group.sizes.has(kind.size))
}

// This is one direction only. Two animals can share a home if each tolerates the other.
pub fn Profile.tolerates(self, kind: Kind) -> Bool {
  not @restrictions.only_animal and not includes(@restrictions.not_with, kind)
}
