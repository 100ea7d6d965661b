// The shelter as a plain list of animals, for claims alone. It calls none of the code that it
// judges, and uses no index.
import server/store
import ./animals { Animal, Profile }
import ./homes { Home }
import ./safety

// Each animal has its id beside it.
pub spec data Shelter { homes: store.Table<Text, Home>, animals: [(Text, Animal)] }

pub spec fn is_in(animal: Animal, home_id: Str) -> Bool {
  animal.home_id is some(id) and id == home_id
}

pub spec fn Shelter.animal(self, id: Str) -> Animal? {
  at = try @animals.find_where(entry => entry.0 == id)
  @animals[at].1
}

pub spec fn Shelter.fosters_in(self, home_id: Str) -> [Profile] {
  @animals.filter(entry => is_in(entry.1, home_id)).map(entry => entry.1.profile)
}

pub spec fn Shelter.fosters_beside(self, animal_id: Str, home_id: Str) -> [Profile] {
  @animals
    .filter(entry => is_in(entry.1, home_id))
    .filter(entry => entry.0 != animal_id)
    .map(entry => entry.1.profile)
}

pub spec fn Shelter.must_stay(self, animal_id: Str, now: Moment) -> Bool {
  @animal(animal_id) is some(animal)
    and animal.is_settling_in
    and animal.home_id is some(home_id)
    and @homes.row(home_id) is some(home)
    and safety.is_safe(home, @fosters_beside(animal_id, home_id), animal.profile, now)
}

pub spec fn Shelter.may_move(self, animal_id: Str, to: Str, now: Moment) -> Bool {
  @animal(animal_id) is some(animal)
    and @homes.row(to) is some(home)
    and not is_in(animal, to)
    and not @must_stay(animal_id, now)
    and safety.fits(home, @fosters_in(to), animal.profile, now)
}

// The shelter once this animal has gone to this home.
pub spec fn Shelter.with_moved(self, animal_id: Str, to: Str) -> Shelter {
  at = @animals.find_where(entry => entry.0 == animal_id) else return self
  (id, animal) = @animals[at]
  Shelter {
    homes: @homes,
    animals: @animals.with_item_at(at, (id, Animal { ..animal, home_id: to })),
  }
}
