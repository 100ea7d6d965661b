// Rule 12: a join adds one animal to a bond, and moves nobody else.
import json
import server/scenarios { anonymous }
import ../main { with_server }
import ./steps {
  add_animal, add_cats, all_in, approved_home, bond, bond_of, bring_back, concerns_of, conflict,
  foster_in, home_of, home_with_rooms, join, mark, needs_room, place, places_left_in, race, restart,
  restrict, staff, try_to_join,
}

with scenarios

test "an animal can join a companion that it already shares a full home with" {
  with_server(() => {
    a = approved_home(places: 2)
    (miso, tofu) = (foster_in(a), foster_in(a))
    _ = join(tofu, miso, [miso, tofu])
    expect all_in([miso, tofu], a) and concerns_of(miso) == "[]" and concerns_of(tofu) == "[]"
  })
}

test "kittens join a fostered mother who hates cats, and share her room" {
  with_server(() => {
    a = home_with_rooms(1, places: 4)
    cats = List.filled_by(3, _ => add_animal("cat", restrictions: needs_room))
    (miso, tofu, pip) = (cats[0], cats[1], cats[2])
    restrict(miso, `{"not_with":[{"species":"cat"}]}`)
    expect place(miso, a).status() == 204
    litter = join(tofu, miso, [miso, tofu])
    expect join(pip, tofu, [miso, tofu, pip]) == litter

    restart()
    expect all_in(cats, a) and cats.all(cat => bond_of(cat) == litter and concerns_of(cat) == "[]")
    expect places_left_in(a) == 1
    expect staff().get("/homes/{a}").int_at("approval.separate_rooms_left") == 0
  })
}

test "an animal that joins from another home frees its place, and then goes with its bond" {
  with_server(() => {
    (a, b) = (approved_home(places: 4), approved_home(places: 4))
    (miso, tofu, pip) = (foster_in(a), foster_in(b), foster_in(b))
    _ = join(tofu, miso, [miso, tofu])
    expect all_in([miso, tofu], a) and places_left_in(a) == 2
    expect home_of(pip) == b and places_left_in(b) == 3
    expect bring_back(miso).status() == 204 and all_in([miso, tofu], none)
  })
}

test "an animal that joins a bond at the shelter comes back from its home" {
  with_server(() => {
    a = approved_home(places: 4)
    (miso, tofu, pip) = (add_animal("cat"), add_animal("cat"), foster_in(a))
    pair = bond([miso, tofu])
    expect join(pip, miso, [miso, tofu, pip]) == pair
    expect all_in([miso, tofu, pip], none) and places_left_in(a) == 4
  })
}

test "a join needs two different animals, of which the one that joins has no bond" {
  with_server(() => {
    (miso, tofu, pip) = (add_animal("cat"), add_animal("cat"), add_animal("cat"))
    pair = bond([miso, tofu])
    expect try_to_join("nobody", pip).status() == 404
    expect try_to_join("nobody", "nobody").status() == 404
    expect try_to_join(pip, pip).status() == 400 and try_to_join(miso, miso).status() == 400
    for animal in [pip[..], "nobody"] {
      expect staff().post("/animals/{animal}/join", `{}`).status() == 400
    }

    expect conflict(try_to_join(miso, "nobody")) == "no_such_animal"
    expect conflict(try_to_join(miso, tofu)) == "already_bonded"
    expect conflict(try_to_join(miso, pip)) == "already_bonded"
    expect try_to_join(pip, miso, anonymous()).status() == 401
    expect staff().get("/bonds/{pair}").json_at("animal_ids") == json.encode([miso, tofu])
    expect bond_of(pip) is none
  })
}

test "a bond grows to twelve members, and takes another only once one has left" {
  with_server(() => {
    (cats, miso, tofu) = (add_cats(11), add_animal("cat"), add_animal("cat"))
    litter = bond(cats)
    expect join(miso, cats[0], cats + [miso]) == litter
    expect conflict(try_to_join(tofu, miso)) == "bond_full" and bond_of(tofu) is none
    expect conflict(try_to_join(cats[0], miso)) == "already_bonded"
    expect staff().delete("/animals/{cats[0]}").status() == 204
    expect join(tofu, miso, cats[1..] + [miso, tofu]) == litter
  })
}

test "a full bond is the reason before a mark, and a mark before a full home" {
  with_server(() => {
    (a, cats, tofu) = (approved_home(places: 12), add_cats(12), foster_in(approved_home()))
    _ = bond(cats)
    expect place(cats[0], a).status() == 204
    mark(tofu, true)
    expect conflict(try_to_join(tofu, cats[0])) == "bond_full"
    expect conflict(try_to_join(tofu, foster_in(approved_home(places: 1)))) == "settling_in"
  })
}

test "when two animals join at once, they end up in one bond, or only one gets the last place" {
  with_server(() => {
    places = each(2, 3)
    a = approved_home(places)
    (miso, kittens) = (foster_in(a), add_cats(2))
    statuses =
      race(ann => try_to_join(kittens[0], miso, ann), bob => try_to_join(kittens[1], miso, bob))
    expect statuses.sorted() == if places == 3 { [200, 200] } else { [200, 409] }
    for i, kitten in kittens {
      has_joined = statuses[i] == 200
      expect (home_of(kitten) == a) == has_joined
        and (bond_of(kitten) == bond_of(miso)) == has_joined
    }

    listed = staff().get("/bonds")
    expect listed.int_at("items.size") == 1 and listed.int_at("items.0.animal_ids.size") == places
  })
}
