// Shows that a move harms nobody. Whether an animal fits comes down to three counts of those beside
// it: all of them, those with a room, and those that it clashes with.
part of shelter

// 1 if the animal lives in this home and passes the test, and otherwise 0.
spec fn share(animal: Animal?, home_id: Str, test: fn(Profile) -> Bool) -> Int {
  Int(animal is some(found) and is_in(found, home_id) and test(found.profile))
}

proof fn count_in_list(shelter: Shelter, home_id: Str, test: fn(Profile) -> Bool) {
  claim shelter.fosters_in(home_id).count(test)
    == shelter.animals.count(entry => is_in(entry.1, home_id) and test(entry.1.profile))
}

proof fn count_beside(shelter: Shelter, id: Str, home_id: Str, test: fn(Profile) -> Bool) {
  require shelter.has_unique_ids()
  claim shelter.fosters_beside(id, home_id).count(test)
    == shelter.fosters_in(home_id).count(test) - share(shelter.animal(id), home_id, test)

  count_in_list(shelter, home_id, test)
  prove shelter.fosters_beside(id, home_id).count(test) == shelter.animals.count(
    entry => is_in(entry.1, home_id) and entry.0 != id and test(entry.1.profile)
  )
  if shelter.animals.find_where(entry => entry.0 == id) is some(at) {
    count_differs_at(
      shelter.animals,
      at,
      entry => is_in(entry.1, home_id) and test(entry.1.profile),
      entry => is_in(entry.1, home_id) and entry.0 != id and test(entry.1.profile),
    )
  }
}

proof fn rows_after_move(start: Shelter, mover_id: Str, to: Str, id: Str) {
  require start.has_unique_ids()
  claim start.with_moved(mover_id, to).has_unique_ids()
  claim if id == mover_id and start.animal(id) is some(mover) {
    identical(start.with_moved(mover_id, to).animal(id), some(Animal { ..mover, home_id: to }))
  } else {
    identical(start.with_moved(mover_id, to).animal(id), start.animal(id))
  }
}

proof fn count_after_move(
  start: Shelter,
  mover_id: Str,
  to: Str,
  id: Str,
  home_id: Str,
  test: fn(Profile) -> Bool,
) {
  require start.has_unique_ids()
  claim start.fosters_beside(id, home_id).count(test)
    == start.fosters_in(home_id).count(test) - share(start.animal(id), home_id, test)
  claim start.with_moved(mover_id, to).fosters_beside(id, home_id).count(test)
    == start.fosters_beside(id, home_id).count(test)
      + if id == mover_id {
        0
      } else {
        share(start.with_moved(mover_id, to).animal(mover_id), home_id, test)
          - share(start.animal(mover_id), home_id, test)
      }

  end = start.with_moved(mover_id, to)
  rows_after_move(start, mover_id, to, id)
  rows_after_move(start, mover_id, to, mover_id)
  count_in_list(start, home_id, test)
  count_in_list(end, home_id, test)
  count_beside(start, id, home_id, test)
  count_beside(end, id, home_id, test)
}

spec fn clashes(animal: Profile, others: [Profile]) -> Int {
  claim result >= 0
  claim (result == 0) == every other in others { safety.get_along(animal, other) }

  others.count(other => not safety.get_along(animal, other))
}

proof fn mover_is_suited(start: Shelter, mover_id: Str, to: Str, now: Moment) {
  require start.has_unique_ids(), start.may_move(mover_id, to, now)
  claim start.with_moved(mover_id, to).suits(mover_id, now)

  (was, now_there) =
    (start.fosters_in(to), start.with_moved(mover_id, to).fosters_beside(mover_id, to))
  rows_after_move(start, mover_id, to, mover_id)
  if start.animal(mover_id) is some(mover) {
    prove now_there.size == was.size by {
      count_after_move(start, mover_id, to, mover_id, to, _ => true)
    }

    prove safety.rooms_used_by(now_there) == safety.rooms_used_by(was) by {
      count_after_move(start, mover_id, to, mover_id, to, other => other.restrictions.separate_room)
    }

    prove clashes(mover.profile, now_there) == clashes(mover.profile, was) by {
      count_after_move(
        start,
        mover_id,
        to,
        mover_id,
        to,
        other => not safety.get_along(mover.profile, other),
      )
    }
  }
}

proof fn other_is_unharmed(start: Shelter, mover_id: Str, to: Str, id: Str, now: Moment) {
  require start.has_unique_ids(), start.may_move(mover_id, to, now), id != mover_id
  claim start.with_moved(mover_id, to).has_spared(id, start, now)

  end = start.with_moved(mover_id, to)
  rows_after_move(start, mover_id, to, id)
  rows_after_move(start, mover_id, to, mover_id)
  if start.animal(mover_id) is some(mover)
      and start.animal(id) is some(animal)
      and animal.home_id is some(home_id) {
    (all, was, now_there) = (
      start.fosters_in(home_id),
      start.fosters_beside(id, home_id),
      end.fosters_beside(id, home_id),
    )
    prove if home_id == to { now_there.size == all.size } else { now_there.size <= was.size } by {
      count_after_move(start, mover_id, to, id, home_id, _ => true)
      prove all.count(_ => true) == all.size
      prove was.count(_ => true) == was.size
      prove now_there.count(_ => true) == now_there.size
    }

    prove safety.rooms_used_by(was) + Int(animal.profile.restrictions.separate_room)
          == safety.rooms_used_by(all)
        and safety.rooms_used_by(now_there)
          <= safety.rooms_used_by(was)
            + Int(home_id == to and mover.profile.restrictions.separate_room) by {
      count_after_move(start, mover_id, to, id, home_id, other => other.restrictions.separate_room)
    }

    prove if home_id == to { safety.get_along(animal.profile, mover.profile) } by {
      prove clashes(mover.profile, all) == 0
      count_beside(start, id, home_id, other => not safety.get_along(mover.profile, other))
    }

    prove clashes(animal.profile, now_there) <= clashes(animal.profile, was) by {
      count_after_move(
        start,
        mover_id,
        to,
        id,
        home_id,
        other => not safety.get_along(animal.profile, other),
      )
    }
  }
}
