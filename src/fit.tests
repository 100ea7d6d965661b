import ./animals { ChildAge, Restrictions }
import ./homes { Child, Household }
import ./samples { animal, avoiding, foster, home, now }

test "a clash counts whichever of the two objects, and whether it's with a pet or a foster" {
  wary_cat = animal(:cat, restrictions: avoiding(:dog))
  expect obstacles(home(), [foster(animal(:dog))], wary_cat, now)
    == [:cannot_live_with(Resident { name: "dog", is_pet: false })]
  expect obstacles(home(), [foster(wary_cat)], animal(:dog), now)
    == [:not_tolerated_by(Resident { name: "cat", is_pet: false })]

  with_pet = home(household: Household { name: "Okafor", pets: [wary_cat], separate_rooms: 2 })
  dog_apart = animal(:dog, restrictions: Restrictions { separate_room: true })
  expect obstacles(with_pet, [], dog_apart, now)
    == [:not_tolerated_by(Resident { name: "cat", is_pet: true })]
  expect obstacles(with_pet, [], animal(:cat), now).is_empty()
}

test "an inspection covers only what it lists, up to the instant that it lapses" {
  patient = Profile { ..animal(:rabbit), needs: [:medication, :recovery] }
  expect obstacles(home(), [], patient, now)
    == [:kind_not_approved, :need_not_approved(Unmet { need: :recovery })]
  expect obstacles(home(), [], animal(:cat), now + 24h - 1ms).is_empty()
  expect obstacles(home(), [], animal(:cat), now + 24h) == [:lapsed]
  expect obstacles(Home { ..home(), inspection: none }, [], animal(:cat), now) == [:not_inspected]
}

test "a pet takes no place, but can take a separate room" {
  apart = animal(:cat, restrictions: Restrictions { separate_room: true })
  house = home(places: 1, household: Household { name: "Okafor", pets: [apart], separate_rooms: 1 })
  expect obstacles(house, [], animal(:cat), now).is_empty()
  expect obstacles(house, [], apart, now) == [:no_separate_room]
  expect obstacles(house, [foster(animal(:cat))], animal(:cat), now) == [:full]
}

test "each member of a bond takes a place, and a bond's room serves nobody else" {
  apart = animal(:cat, restrictions: Restrictions { separate_room: true })
  house = home(places: 5, household: Household { name: "Okafor", separate_rooms: 2 })
  pair = [foster(apart, "pair"), foster(apart, "pair")]
  expect obstacles(house, pair, apart, now, party_size: 3).is_empty()
  expect obstacles(house, pair, apart, now, party_size: 4) == [:full]
  expect obstacles(house, pair + [foster(apart, "other")], apart, now) == [:no_separate_room]
  expect obstacles(house, pair + [foster(apart)], apart, now) == [:no_separate_room]
}

fn suits_children(min_child_age: ChildAge, births: [Str]) -> Bool {
  children = births.map(born => Child { born: time.Date.read(born) else panic("that's a date") })
  dog = animal(:dog, restrictions: Restrictions { min_child_age })
  obstacles(home(household: Household { name: "Okafor", children }), [], dog, now).is_empty()
}

test "the youngest child has to have had the birthday" {
  expect suits_children(8, ["2012-06-01", "2019-01-15"])
  expect not suits_children(8, ["2012-06-01", "2019-01-16", "2010-01-01"])
  expect suits_children(18, []) and suits_children(0, ["2027-06-01"])
  expect not suits_children(1, ["9999-12-31"])
}
