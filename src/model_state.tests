// Turns the model's shelters into the program's own types. An id is a position in the model's
// lists.
import time
import ./animals { Animal, Bond, Group, Kind, Profile, Restrictions, Species }
import ./homes { Child, Home, Household }
import ./inspections { Grant, Inspection, Outcome }
import ./model { Model, ModelAnimal, ModelHome }
import ./state { State }

fn groups_of(kinds: [Kind]) -> List<Group> {
  Species.all.filter_map(one => {
    sizes = kinds.filter(kind => kind.species == one).map(kind => kind.size)
    if sizes.is_empty() { none } else { Group { species: one, sizes } }
  })
}

pub fn profile_of(one: ModelAnimal) -> Profile {
  Profile {
    name: one.kind.species.name,
    species: one.kind.species,
    size: one.kind.size,
    needs: one.needs,
    restrictions: Restrictions {
      not_with: groups_of(one.avoids),
      only_animal: one.is_loner,
      separate_room: one.needs_room,
      min_child_age: one.min_child_age,
    },
  }
}

// A child of an even age has a birthday today, and the others tomorrow.
fn child_aged(age: Int, today: time.Date) -> Child {
  born = if age % 2 == 0 {
    today.plus_months(-12 * age)
  } else {
    today.plus_months(-12 * (age + 1))?.plus_days(1)
  }

  Child { born: born else panic("that's a date") }
}

pub fn home_of(site: ModelHome, now: Moment, soon: Duration = 1ms) -> Home {
  household = Household {
    name: "Okafor",
    separate_rooms: site.rooms,
    children: site.child_ages.map(age => child_aged(age, time.date(now))),
    pets: site.pets.map(pet => profile_of(pet)),
  }

  grant = Grant {
    lapses_at: now + 24h,
    places: site.places,
    accepts: groups_of(site.accepts),
    needs: site.meets,
  }

  outcome: Outcome = match site.standing {
    :approved => :passed(grant)
    :about_to_lapse => :passed(Grant { ..grant, lapses_at: now + soon })
    :just_lapsed => :passed(Grant { ..grant, lapses_at: now })
    :failed => :failed
    :never_inspected => return Home { household }
  }

  Home {
    household,
    inspection: Inspection { inspected_at: now - 24h, recorded_by: "ann", outcome },
  }
}

pub fn state_of(model: Model, now: Moment) -> State {
  var state = State {}
  for at, site in model.homes { state.homes.put("{at}", home_of(site, now)) }
  for who, one in model.animals {
    home_id = one.home.map(at => "{at}")
    state.animals.put("{who}", Animal {
      profile: profile_of(one),
      home_id,
      is_settling_in: one.is_settling_in,
      bond_id: one.bond.map(bond => "{bond}"),
    })

    // A bond's order isn't that of its members' ids.
    if one.bond is some(bond) {
      state.bonds.put("{bond}", Bond {
        animal_ids: model.party(who).reversed().map(member => "{member}"),
      })
    }
  }

  state
}
