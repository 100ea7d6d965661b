// What staff record about a foster home.
import json { Json }
import time
import ./animals { Foster, Name, Party, Profile }
import ./inspections { Inspection }
import ./revisions { Revision }
import ./safety

pub type RoomCount = Int where 0 <= it <= 100

pub data Child is Json { born: time.Date }
pub type Children = List<Child> where it.size <= 50, "must list at most 50 children"
pub type Pets = List<Profile> where it.size <= 50, "must list at most 50 pets"

// `separate_rooms` counts the rooms in which an animal can be kept by itself.
pub data Household is Json {
  name: Name,
  separate_rooms: RoomCount = 0,
  children: Children = [],
  pets: Pets = [],
}

// A baby who's on the way counts as 0. A birthday on February 29 comes on March 1 in other years.
fn Child.age(self, today: time.Date) -> Int {
  is_before_birthday = (today.month, today.day) < (@born.month, @born.day)
  max(today.year - @born.year - if is_before_birthday { 1 } else { 0 }, 0)
}

pub fn Household.youngest_age(self, today: time.Date) -> Int? {
  @children.map(child => child.age(today)).min()
}

// This is negative if the household has lost a room that was in use. A bond takes one at most.
pub fn Household.spare_rooms(self, fosters: [Foster]) -> Int {
  @separate_rooms - @pets.count(pet => pet.restrictions.separate_room) - rooms_taken_by(fosters)
}

fn rooms_taken_by(fosters: [Foster]) -> Size {
  claim result == safety.parties_with_room(fosters).size()

  var parties = List<Party>()
  for at, foster in fosters {
    invariant every party: Party {
      parties.has(party) == safety.has_room_for(fosters[..at], party)
    }

    if foster.profile.restrictions.separate_room { _ = parties.push_unique(foster.party) }
  }

  spec wanted = safety.parties_with_room(fosters).keys()
  proof pigeonhole(parties, party => party, wanted)
  proof pigeonhole(wanted, party => party, parties)
  parties.size
}

// `inspection` is the only one that counts. A rule in state_rules.stet keeps it a copy of the
// latest. `revision` is the household's.
pub data Home { household: Household, inspection: Inspection? = none, revision: Revision = "" }

pub type Status = approved | not_inspected | failed_inspection | lapsed

// A lapse is worked out from the time on each use, so no job has to run for it to take effect.
pub fn Home.status(self, now: Moment) -> Status {
  match @inspection?.outcome {
    none => :not_inspected
    some(:failed) => :failed_inspection
    some(:passed(grant)) => if grant.has_lapsed(now) { :lapsed } else { :approved }
  }
}
