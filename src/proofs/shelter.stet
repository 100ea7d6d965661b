// Shows that a move harms nobody. Only the home that the party enters gains anyone. Everyone there
// was compared with each member, and the places and rooms were counted with them all in it.
part of shelter

proof fn rows_after_move(start: Shelter, mover_id: Str, to: Str, id: Str) {
  claim if start.has_unique_ids() { start.with_moved(mover_id, to).has_unique_ids() }
  claim if start.goes_with(mover_id, id) and start.animal(id) is some(member) {
    identical(start.with_moved(mover_id, to).animal(id), some(Animal { ..member, home_id: to }))
  } else {
    identical(start.with_moved(mover_id, to).animal(id), start.animal(id))
  }
}

// Two shelters in the order of their ids are the same if each animal is.
pub proof fn same_rows(a: Shelter, b: Shelter) {
  require a.is_sorted(), b.is_sorted(), every id: Text { identical(a.animal(id), b.animal(id)) }
  claim identical(a.animals, b.animals)

  prove every entry in a.animals {
    identical(a.animal(entry.id), some(entry.animal)) and b.animals.has(entry)
  }

  prove every entry in b.animals {
    identical(b.animal(entry.id), some(entry.animal)) and a.animals.has(entry)
  }

  same_members_sorted(a.animals, b.animals, (x, y) => x.id < y.id)
}

pub proof fn members_go_together(shelter: Shelter, animal_id: Str, animal: Animal) {
  require shelter.has_unique_ids(), identical(shelter.animal(animal_id), some(animal))
  claim every member in shelter.members(party_of(animal_id, animal)) {
    shelter.goes_with(animal_id, member.id)
      and shelter.animal(member.id) is some(row)
      and member == as_foster(member.id, row)
  }

  claim every id: Text {
    if shelter.goes_with(animal_id, id) and shelter.animal(id) is some(row) {
      shelter.members(party_of(animal_id, animal)).has(as_foster(id, row))
    }
  }
}

// Some items of a list that's been mapped can be picked out of the original instead.
pub proof fn pick_from_original<T: Exact, U: Exact, V: Exact>(
  xs: [T],
  wrap: fn(T) -> U,
  keep: fn(U) -> Bool,
  show: fn(U) -> V,
  keep_original: fn(T) -> Bool,
  show_original: fn(T) -> V,
) {
  require every x in xs {
    keep(wrap(x)) == keep_original(x) and identical(show(wrap(x)), show_original(x))
  }

  claim identical(xs.map(wrap).filter(keep).map(show), xs.filter(keep_original).map(show_original))
}

spec fn Shelter.those(self, keep: fn(Entry) -> Bool) -> [Foster] {
  @animals.filter(keep).map(entry => as_foster(entry.id, entry.animal))
}

proof fn filter_after_map<T: Exact, U: Exact>(
  xs: [T],
  first: fn(T) -> Bool,
  show: fn(T) -> U,
  second: fn(U) -> Bool,
  both: fn(T) -> Bool,
) {
  require every x in xs { both(x) == (first(x) and second(show(x))) }
  claim identical(xs.filter(first).map(show).filter(second), xs.filter(both).map(show))

  if xs.last() is some(last) {
    rest = xs[..xs.size - 1]
    filter_after_map(rest, first, show, second, both)
    filter_join(rest, [last], both)
    map_join(rest.filter(first), [last].filter(first), show)
    map_join(rest.filter(both), [last].filter(both), show)
    filter_join(rest.filter(first).map(show), [last].filter(first).map(show), second)
  }
}

proof fn in_one_pass(shelter: Shelter, home_id: Str, test: fn(Party) -> Bool) {
  claim identical(
    shelter.fosters_in(home_id).filter(foster => test(foster.party)),
    shelter.those(entry => is_in(entry.animal, home_id) and test(party_of(entry.id, entry.animal))),
  )

  filter_after_map(
    shelter.animals,
    entry => is_in(entry.animal, home_id),
    entry => as_foster(entry.id, entry.animal),
    foster => test(foster.party),
    entry => is_in(entry.animal, home_id) and test(party_of(entry.id, entry.animal)),
  )
}

// Says which of the animals in a home after a move pass a test of their party, in terms of the
// shelter before it.
proof fn home_after_move(
  start: Shelter,
  movers: Party,
  to: Str,
  home_id: Str,
  test: fn(Party) -> Bool,
  keep: fn(Entry) -> Bool,
) {
  require every entry in start.animals {
    party = party_of(entry.id, entry.animal)
    keep(entry)
      == (test(party)
        and if party == movers { home_id == to } else { is_in(entry.animal, home_id) })
  }

  claim identical(
    with_party_in(start, movers, to).fosters_in(home_id).filter(foster => test(foster.party)),
    start.those(keep),
  )

  in_one_pass(with_party_in(start, movers, to), home_id, test)
  after = with_party_in(start, movers, to)
  pick_alike(
    start.animals,
    after.animals,
    keep,
    entry => is_in(entry.animal, home_id) and test(party_of(entry.id, entry.animal)),
    entry => as_foster(entry.id, entry.animal),
  )
}

// Two lists that agree item by item give the same picks.
proof fn pick_alike<T: Exact, U: Exact>(
  a: [T],
  b: [T],
  keep_a: fn(T) -> Bool,
  keep_b: fn(T) -> Bool,
  show: fn(T) -> U,
) {
  require a.size == b.size,
    every i in 0..a.size {
      keep_a(a[i]) == keep_b(b[i]) and (not keep_a(a[i]) or identical(show(a[i]), show(b[i])))
    }

  claim identical(a.filter(keep_a).map(show), b.filter(keep_b).map(show))

  if a.size > 0 {
    pick_alike(a[..a.size - 1], b[..b.size - 1], keep_a, keep_b, show)
  }
}

spec fn with_party_in(start: Shelter, party: Party, to: Str) -> Shelter {
  Shelter { homes: start.homes, animals: start.animals.map(entry => moved(entry, party, to)) }
}

proof fn movers_after_move(start: Shelter, movers: Party, to: Str, home_id: Str) {
  claim if home_id == to {
    identical(with_party_in(start, movers, to).members_in(movers, home_id), start.members(movers))
  } else {
    with_party_in(start, movers, to).members_in(movers, home_id).is_empty()
  }

  if home_id == to {
    home_after_move(
      start,
      movers,
      to,
      home_id,
      party => party == movers,
      entry => party_of(entry.id, entry.animal) == movers,
    )
  }
}

proof fn rest_after_move(start: Shelter, movers: Party, to: Str, home_id: Str) {
  claim identical(
    with_party_in(start, movers, to).fosters_beside(movers, home_id),
    start.fosters_beside(movers, home_id),
  )

  in_one_pass(start, home_id, party => party != movers)
  home_after_move(
    start,
    movers,
    to,
    home_id,
    party => party != movers,
    entry => is_in(entry.animal, home_id) and party_of(entry.id, entry.animal) != movers,
  )
}

proof fn party_after_move(start: Shelter, movers: Party, to: Str, party: Party, home_id: Str) {
  require party != movers
  claim identical(
    with_party_in(start, movers, to).members_in(party, home_id),
    start.members_in(party, home_id),
  )

  in_one_pass(start, home_id, other => other == party)
  home_after_move(
    start,
    movers,
    to,
    home_id,
    other => other == party,
    entry => is_in(entry.animal, home_id) and party_of(entry.id, entry.animal) == party,
  )
}

proof fn home_divides(shelter: Shelter, party: Party, home_id: Str) {
  claim shelter.fosters_in(home_id).size
    == shelter.members_in(party, home_id).size + shelter.fosters_beside(party, home_id).size
}

proof fn subset_is_no_larger(a: SpecSet<Party>, b: SpecSet<Party>) {
  require every party: Party {
    if a.has(party) { b.has(party) }
  }

  claim a.size() <= b.size()
}

proof fn fewer_take_no_more_rooms(fewer: [Foster], more: [Foster]) {
  require every foster in fewer {
    if foster.profile.restrictions.separate_room { more.has(foster) }
  }

  claim safety.parties_with_room(fewer).size() <= safety.parties_with_room(more).size()

  subset_is_no_larger(safety.parties_with_room(fewer), safety.parties_with_room(more))
}

// `beside` lacks one party of `all` that has a room, and has at most one party that `all` lacks.
proof fn swap_takes_no_more_rooms(beside: [Foster], all: [Foster], own: Party, movers: Party) {
  require safety.has_room_for(all, own)
  require every foster in beside {
    foster.party != own and (foster.party == movers or all.has(foster))
  }

  claim safety.parties_with_room(beside).size() <= safety.parties_with_room(all).size()

  subset_is_no_larger(
    safety.parties_with_room(beside),
    safety.parties_with_room(all).without(own).with_key(movers),
  )
}

pub proof fn is_among_members(shelter: Shelter, id: Str) {
  claim if shelter.animal(id) is some(animal) {
    shelter.members(party_of(id, animal)).has(as_foster(id, animal))
      and (animal.home_id is not some(home_id)
        or shelter.fosters_in(home_id).has(as_foster(id, animal)))
  }
}

proof fn none_there_yet(start: Shelter, mover_id: Str, mover: Animal, to: Str) {
  require start.has_unique_ids(), identical(start.animal(mover_id), some(mover))
  require start.is_with_its_party(mover_id), not is_in(mover, to)
  claim identical(start.fosters_beside(party_of(mover_id, mover), to), start.fosters_in(to))
}

proof fn mover_is_suited(start: Shelter, mover_id: Str, to: Str, id: Str, now: Moment) {
  require start.has_unique_ids(), start.may_move(mover_id, to, now), start.goes_with(mover_id, id)
  claim start.with_moved(mover_id, to).suits(id, now)
  claim not start.must_stay(id, now)

  rows_after_move(start, mover_id, to, id)
  is_among_members(start, id)
  if start.animal(mover_id) is some(mover) {
    movers = party_of(mover_id, mover)
    none_there_yet(start, mover_id, mover, to)
    movers_after_move(start, movers, to, to)
    rest_after_move(start, movers, to, to)
  }
}

// Says who is beside another party once the movers have gone, and how many.
proof fn beside_after_move(start: Shelter, movers: Party, to: Str, party: Party, home_id: Str) {
  require party != movers
  claim every foster in with_party_in(start, movers, to).fosters_beside(party, home_id) {
    start.fosters_beside(party, home_id).has(foster)
      or (home_id == to and start.members(movers).has(foster))
  }

  claim with_party_in(start, movers, to).fosters_beside(party, home_id).size
    <= start.fosters_beside(party, home_id).size
      + if home_id == to { start.members(movers).size } else { 0 }

  end = with_party_in(start, movers, to)
  movers_after_move(start, movers, to, home_id)
  rest_after_move(start, movers, to, home_id)
  party_after_move(start, movers, to, party, home_id)
  home_divides(start, party, home_id)
  home_divides(start, movers, home_id)
  home_divides(end, party, home_id)
  home_divides(end, movers, home_id)
  prove every foster in end.fosters_in(home_id) {
    end.members_in(movers, home_id).has(foster) or end.fosters_beside(movers, home_id).has(foster)
  }
}

// What was true of one animal of a party that stays in its home is still true after the move.
proof fn stayer_is_unharmed(
  start: Shelter,
  movers: Party,
  to: Str,
  stayer: Foster,
  home_id: Str,
  home: Home,
  now: Moment,
) {
  require stayer.party != movers, start.fosters_in(home_id).has(stayer)
  require if home_id == to {
    safety.all_fit(home, start.fosters_in(to), start.members(movers), now)
  }

  spec size = start.members_in(stayer.party, home_id).size
  spec was = start.fosters_beside(stayer.party, home_id)
  spec beside = with_party_in(start, movers, to).fosters_beside(stayer.party, home_id)
  claim if safety.is_match(home, was, stayer.profile, now) {
    safety.is_match(home, beside, stayer.profile, now)
  }

  claim if safety.has_room(home, was, stayer.profile, size) {
    safety.has_room(home, beside, stayer.profile, size)
  }

  beside_after_move(start, movers, to, stayer.party, home_id)
  home_divides(start, stayer.party, home_id)
  prove if home_id == to {
    every member in start.members(movers) { safety.get_along(stayer.profile, member.profile) }
  }

  if home_id == to
      and start.members(movers).first_where(member => member.profile.restrictions.separate_room)
        is some(member) {
    if stayer.profile.restrictions.separate_room {
      swap_takes_no_more_rooms(beside, start.fosters_in(to), stayer.party, movers)
    }
  } else {
    fewer_take_no_more_rooms(beside, was)
  }
}

proof fn other_is_unharmed(start: Shelter, mover_id: Str, to: Str, id: Str, now: Moment) {
  require start.may_move(mover_id, to, now), not start.goes_with(mover_id, id)
  claim start.with_moved(mover_id, to).has_spared(id, start, now)

  end = start.with_moved(mover_id, to)
  rows_after_move(start, mover_id, to, id)
  is_among_members(start, id)
  if start.animal(mover_id) is some(mover)
      and start.animal(id) is some(animal)
      and animal.home_id is some(home_id)
      and start.homes.row(home_id) is some(home) {
    (movers, party) = (party_of(mover_id, mover), party_of(id, animal))
    party_after_move(start, movers, to, party, home_id)
    prove if start.suits(id, now) { end.suits(id, now) } by {
      stayer_is_unharmed(start, movers, to, as_foster(id, animal), home_id, home, now)
    }

    prove every member in start.members_in(party, home_id) {
      if safety.is_match(home, start.fosters_beside(party, home_id), member.profile, now) {
        safety.is_match(home, end.fosters_beside(party, home_id), member.profile, now)
      }
    } by {
      stayer_is_unharmed(start, movers, to, member, home_id, home, now)
    }

    prove if start.must_stay(id, now) { end.must_stay(id, now) }
  }
}

// Each of the party would have fitted on its own, and gets along with everyone who's there.
pub proof fn bond_excuses_nothing_else(start: Shelter, mover_id: Str, to: Str, now: Moment) {
  require start.may_move(mover_id, to, now)
  claim every id: Text {
    if start.goes_with(mover_id, id) {
      start.animal(id) is some(member)
        and start.homes.row(to) is some(home)
        and safety.fits(home, start.fosters_in(to), member.profile, now, party_size: 1)
    }
  }

  claim every id: Text, other_id: Text {
    if start.goes_with(mover_id, id)
        and start.animal(id) is some(member)
        and start.animal(other_id) is some(other)
        and is_in(other, to) {
      safety.get_along(member.profile, other.profile)
    }
  }
}

pub proof fn held_party_has_a_mark(shelter: Shelter, animal_id: Str, now: Moment) {
  require shelter.has_unique_ids()
  claim if shelter.must_stay(animal_id, now) { shelter.has_settling_member(animal_id) }

  if shelter.animal(animal_id) is some(animal)
      and animal.home_id is some(home_id)
      and shelter.members_in(party_of(animal_id, animal), home_id)
          .first_where(member => member.is_settling_in)
        is some(marked) {
    prove shelter.fosters_in(home_id).has(marked)
  }
}
