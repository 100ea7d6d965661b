// What staff record about a foster home.
import json { Json }
import time
import ./animals { Name, Profile }

pub type RoomCount = Int where 0 <= it <= 100

pub data Child is Json { born: time.Date }
pub type Children = List<Child> where it.size <= 50, "must list at most 50 children"
pub type Pets = List<Profile> where it.size <= 50, "must list at most 50 pets"

// `separate_rooms` counts the rooms in which an animal can be kept by itself.
pub data Household is Json {
  name: Name,
  separate_rooms: RoomCount = 0,
  children: Children = [],
  pets: Pets = [],
}

pub data Home { household: Household }
