// The `from` of a plan or a join, which says where staff expect an animal to be.
import ./animals { Animal }
import ./shelter { Shelter, is_in }

// Where an animal lives. It's written as "shelter", or as the home's id, which is never a word.
pub type Origin = shelter | home(Text)

pub Origin is Shown, FromText {
  fn text(self) -> Text {
    if self is :home(id) { id } else { "shelter" }
  }

  fn read(text: Str) -> Origin? {
    if text == "shelter" { :shelter } else { :home(text) }
  }
}

pub fn Origin.of(animal: Animal) -> Origin {
  if animal.home_id is some(id) { :home(id) } else { :shelter }
}

// Whether the animal is somewhere other than where a plan or a join says.
pub spec fn is_elsewhere(shelter: Shelter, animal_id: Str, from: Origin?) -> Bool {
  animal = shelter.animal(animal_id) else return false
  match from {
    none => false
    some(:shelter) => animal.home_id is not none
    some(:home(id)) => not is_in(animal, id)
  }
}
