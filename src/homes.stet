// What staff record about a foster home.
import json { Json }
import time

pub type Name = Text
  where not it.is_blank() and it.char_count() <= 100, "must have 1 to 100 characters"

pub type RoomCount = Int where 0 <= it <= 100

pub data Child is Json { born: time.Date }
pub type Children = List<Child> where it.size <= 50, "must list at most 50 children"

// `separate_rooms` counts the rooms in which an animal can be kept by itself.
pub data Household is Json { name: Name, separate_rooms: RoomCount = 0, children: Children = [] }

pub data Home { household: Household }
