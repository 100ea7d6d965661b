// Shows that the home that an animal was judged for as one more of its companion's party is the
// home that it's in once it has joined: the same others are beside it, and one more animal is
// there.
part of shelter

spec fn joined(
  id: Str,
  animal: Animal,
  joiner_id: Str,
  companion_id: Str,
  bond_id: Str,
  to: Str,
) -> Animal {
  if id == joiner_id {
    Animal { ..animal, home_id: to, bond_id }
  } else if id == companion_id {
    Animal { ..animal, bond_id }
  } else {
    animal
  }
}

// Two lists that pass a test alike, but for one item.
proof fn one_more_is_kept<T: Exact>(a: [T], b: [T], keep: fn(T) -> Bool, at: Int) {
  require a.size == b.size, 0 <= at < a.size, not keep(a[at]), keep(b[at])
  require every i in 0..a.size { i == at or keep(a[i]) == keep(b[i]) }
  claim b.filter(keep).size == a.filter(keep).size + 1

  if at < a.size - 1 { one_more_is_kept(a[..a.size - 1], b[..b.size - 1], keep, at) }
}

pub proof fn joiner_is_suited(
  start: Shelter,
  end: Shelter,
  joiner_id: Str,
  companion_id: Str,
  bond_id: Str,
  to: Str,
  now: Moment,
) {
  require start.is_sorted(),
    end.is_sorted(),
    start.has_unique_ids(),
    identical(start.homes, end.homes)
  require start.may_move_in_with(joiner_id, companion_id, now)
  require start.animal(joiner_id) is some(joiner)
    and joiner.bond_id is none
    and not is_in(joiner, to)
  require start.animal(companion_id) is some(companion)
    and is_in(companion, to)
    and (has_bond(companion, bond_id)
      or (companion.bond_id is none and every id: Text {
        not (start.animal(id) is some(other) and has_bond(other, bond_id))
      }))

  require every id: Text {
    identical(
      end.animal(id),
      start.animal(id).map(animal => joined(id, animal, joiner_id, companion_id, bond_id, to)),
    )
  }

  claim end.suits(joiner_id, now)

  after = Shelter {
    homes: start.homes,
    animals: start.animals.map(entry => Entry {
      id: entry.id,
      animal: joined(entry.id, entry.animal, joiner_id, companion_id, bond_id, to),
    }),
  }

  same_rows(end, after)
  if start.animal(companion_id) is some(its)
      and start.animals.find_where(entry => entry.id == joiner_id) is some(at) {
    party = party_of(companion_id, its)
    bond = Party.bond(bond_id)
    prove every entry in start.animals { identical(start.animal(entry.id), some(entry.animal)) }
    in_one_pass(start, to, other => other != party)
    in_one_pass(after, to, other => other != bond)
    pick_alike(
      start.animals,
      after.animals,
      entry => is_in(entry.animal, to) and party_of(entry.id, entry.animal) != party,
      entry => is_in(entry.animal, to) and party_of(entry.id, entry.animal) != bond,
      entry => as_foster(entry.id, entry.animal),
    )
    prove identical(after.fosters_beside(bond, to), start.fosters_beside(party, to))

    // The home has one more animal, and the same others, so the party has one more member.
    one_more_is_kept(start.animals, after.animals, entry => is_in(entry.animal, to), at)
    home_divides(start, party, to)
    home_divides(after, bond, to)
  }
}

// The home of an animal with no concern isn't overfilled, and has nobody outside its bond that it
// clashes with.
pub proof fn suited_is_safe(shelter: Shelter, id: Str, now: Moment) {
  claim if shelter.suits(id, now)
      and shelter.animal(id) is some(animal)
      and animal.home_id is some(home_id) {
    shelter.homes.row(home_id)?.inspection?.outcome is some(:passed(grant))
      and shelter.fosters_in(home_id).size <= grant.places
      and every other_id: Text {
        if shelter.animal(other_id) is some(other)
            and is_in(other, home_id)
            and other.bond_id != animal.bond_id {
          safety.get_along(animal.profile, other.profile)
        }
      }
  }

  if shelter.animal(id) is some(animal) and animal.home_id is some(home_id) {
    home_divides(shelter, party_of(id, animal), home_id)
  }
}
