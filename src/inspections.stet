// Inspections, which say the most that a home may take, and until when.
import json { Json }
import ./animals { Groups, Needs }

pub type Places = Int where 1 <= it <= 50
pub type Notes = Text where it.char_count() <= 4_000, "must have at most 4,000 characters"

// What a home that passed is approved for. `places` counts fostered animals, and not its own pets.
pub data Grant { lapses_at: Moment, places: Places, accepts: Groups, needs: Needs = [] }

pub fn Grant.has_lapsed(self, now: Moment) -> Bool { now >= @lapses_at }

pub type Outcome = passed(Grant) | failed
pub Outcome is Json { tag = :member("result") }

pub data Inspection is Json {
  inspected_at: Moment,
  recorded_by: Text,
  outcome: Outcome,
  notes: Notes = "",
}
