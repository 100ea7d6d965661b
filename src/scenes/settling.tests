// Rule 5: a settling animal or bond may leave only a home that's unsafe for it, and never makes
// room.
import json
import server/scenarios
import ../chains { Move, Plan }
import ../main { with_server }
import ./steps {
  add_animal, add_cats, add_home, all_in, approved_home, bond, bring_back, cats_alone, concerns_of,
  conflict, failed, finding_for, foster_in, goes_with, home_of, home_with_rooms, inspect, join,
  lacks_room, mark, needs_room, no_dogs, offers, only_animal, passed, place, proposal_for, refusal,
  refused_join, restrict, send, set_needs, set_rooms, staff,
}

with scenarios

fn settling_cat_with_room_in(home: Str) -> Text {
  cat = add_animal("cat", restrictions: needs_room)
  expect place(cat, home).status() == 204
  mark(cat, true)
  cat
}

// ## One animal

test "an animal that's settling in stays until its mark is cleared, even in a crowded home" {
  with_server(() => {
    (home, other, cat) = (approved_home(), approved_home(), add_animal("cat"))
    mark(cat, true)
    expect place(cat, home).status() == 204
    _ = foster_in(home)
    _ = inspect(home, passed(places: 1))
    expect conflict(place(cat, other)) == "settling_in"
    expect conflict(bring_back(cat)) == "settling_in"
    mark(cat, false)
    expect place(cat, other).status() == 204
  })
}

test "an animal that's settling in can be taken out of a home that has become unsafe" {
  with_server(() => {
    (home, other, cat) =
      (approved_home(), approved_home(), add_animal("cat", restrictions: no_dogs))
    expect place(cat, home).status() == 204
    mark(cat, true)
    if each(true, false) {
      _ = inspect(home, failed)
    } else {
      _ = staff().patch("/homes/{home}", `{"pets":[{"name":"Rex","species":"dog","size":"large"}]}`)
    }

    expect place(cat, other).status() == 204
    expect staff().get("/animals/{cat}").json_at("is_settling_in") == "true"
  })
}

test "a settling animal can leave a home that has lost its only separate room" {
  with_server(() => {
    (a, b) = (home_with_rooms(1), home_with_rooms(1))
    miso = settling_cat_with_room_in(a)
    expect finding_for(miso) == "settling_in"
    set_rooms(a, 0)
    expect concerns_of(miso) == lacks_room
    proposal = proposal_for(miso)
    expect offers(proposal, "fits_now", from: a, home: b)

    expect send(miso, proposal.json_at("plan")).status() == 204
    expect home_of(miso) == b and concerns_of(miso) == "[]"
    expect staff().get("/animals/{miso}").json_at("is_settling_in") == "true"
    expect finding_for(miso) == "settling_in"
  })
}

test "a settling animal can be brought back from a home whose pets take every separate room" {
  with_server(() => {
    a = home_with_rooms(1)
    miso = settling_cat_with_room_in(a)
    rabbit = `{"name":"Bun","species":"rabbit","size":"small","restrictions":` + needs_room + "}"
    expect staff().patch("/homes/{a}", `{"pets":[` + rabbit + "]}").status() == 200
    expect finding_for(miso) == "no_chain"
    expect bring_back(miso).status() == 204 and home_of(miso) is none
  })
}

test "a settling animal stays if its home has a separate room that another foster needs too" {
  with_server(() => {
    (a, b) = (home_with_rooms(2), home_with_rooms(1))
    (miso, tofu) = (settling_cat_with_room_in(a), add_animal("cat", restrictions: needs_room))
    expect place(tofu, a).status() == 204
    set_rooms(a, 1)
    expect concerns_of(miso) == lacks_room and concerns_of(tofu) == lacks_room
    expect finding_for(miso) == "settling_in"
    expect conflict(bring_back(miso)) == "settling_in"
    expect offers(proposal_for(tofu), "fits_now", from: a, home: b)
  })
}

test "a settling animal that has lost its room is still never one of a chain's moves" {
  with_server(() => {
    (a, b) = (home_with_rooms(1, places: 1), home_with_rooms(1))
    expect inspect(b, passed(accepts: cats_alone)).status() == 201
    (miso, rex) = (settling_cat_with_room_in(a), add_animal("dog"))
    set_rooms(a, 0)
    expect finding_for(rex) == "no_chain"
    plan = Plan { moves: [Move { animal_id: miso, from: a, to: b }], home_id: a }
    expect refusal(send(rex, json.encode(plan))) == "settling_in at step 1"
  })
}

// ## Bonds

test "one settling member holds its bond, until the home is unsafe for any of them" {
  with_server(() => {
    a = approved_home()
    (miso, tofu) = (foster_in(a), foster_in(a))
    _ = bond([miso, tofu])
    mark(miso, true)
    restrict(miso, only_animal)
    expect conflict(bring_back(miso)) == "settling_in"
      and conflict(bring_back(tofu)) == "settling_in"
    restrict(tofu, needs_room)
    expect bring_back(miso).status() == 204
  })
}

test "a settling bond can leave a crowded home only once it has too few places for the bond alone" {
  with_server(() => {
    a = approved_home(places: 3)
    (miso, tofu, pip) = (foster_in(a), foster_in(a), foster_in(a))
    _ = bond([miso, tofu])
    mark(miso, true)
    _ = inspect(a, passed(places: 2))
    expect [miso, tofu, pip].all(cat => concerns_of(cat) == `[{"reason":"full"}]`)
    expect conflict(bring_back(tofu)) == "settling_in"
    _ = inspect(a, passed(places: 1))
    expect bring_back(tofu).status() == 204 and all_in([miso, tofu], none)
    expect home_of(pip) == a and concerns_of(pip) == "[]"
  })
}

test "a bond with a marked member is never one of a chain's moves, even from an unsafe home" {
  with_server(() => {
    (a, b, cats, rex) = (approved_home(), approved_home(), add_cats(2), add_animal("dog"))
    _ = bond(cats)
    expect place(cats[0], a).status() == 204
    mark(cats[1], true)
    _ = inspect(a, passed(places: each(2, 1)))
    plan = Plan {
      moves: [Move { animal_id: cats[0], mates: [cats[1]], from: a, to: b }],
      home_id: a,
    }

    expect refusal(send(rex, json.encode(plan))) == "settling_in at step 1"
  })
}

test "a settling bond gets a plan once its home is unsafe for any member, but never makes room" {
  with_server(() => {
    (a, b) = (approved_home(), add_home(`{"name":"Lindqvist"}`))
    expect inspect(b, passed(accepts: cats_alone, needs: ["medication"])).status() == 201
    (miso, tofu, rex) = (foster_in(a), foster_in(a), add_animal("dog"))
    _ = bond([miso, tofu])
    mark(miso, true)
    expect finding_for(tofu) == "settling_in" and conflict(bring_back(tofu)) == "settling_in"
    expect finding_for(rex) == "no_chain"

    set_needs(tofu, ["medication"])
    expect finding_for(rex) == "no_chain"
    proposal = proposal_for(miso)
    expect offers(proposal, "fits_now", from: a, home: b) and goes_with(proposal, [tofu])
    expect send(miso, proposal.json_at("plan")).status() == 204 and all_in([miso, tofu], b)
    expect [miso, tofu].map(cat => staff().get("/animals/{cat}").json_at("is_settling_in"))
      == ["true", "false"]
  })
}

// ## Joins

test "a settling animal can only leave by a join once its home is unsafe" {
  with_server(() => {
    (a, b) = (approved_home(), approved_home())
    (miso, tofu) = (add_animal("cat"), foster_in(b))
    if each(true, false) { expect place(miso, a).status() == 204 }
    mark(tofu, true)
    expect refused_join(tofu, miso, "settling_in") == "[]"

    _ = inspect(b, failed)
    _ = join(tofu, miso, [miso, tofu])
    expect home_of(tofu) == home_of(miso) and home_of(tofu) != b
  })
}

test "a join that moves nobody isn't refused for a mark or a concern" {
  with_server(() => {
    a = approved_home()
    (miso, tofu) = (foster_in(a), foster_in(a))
    mark(each(miso, tofu), true)
    _ = inspect(a, each(passed(), passed(places: 1), failed))
    _ = join(tofu, miso, [miso, tofu])
    expect all_in([miso, tofu], a)
  })
}

test "a companion's mark or concern doesn't stop a join, and the animal keeps its own mark" {
  with_server(() => {
    a = approved_home()
    (miso, tofu) = (foster_in(a), add_animal("cat"))
    for cat in [miso, tofu] { mark(cat, true) }
    if each(true, false) { set_needs(miso, ["recovery"]) }
    _ = join(tofu, miso, [miso, tofu])
    expect all_in([miso, tofu], a) and concerns_of(tofu) == "[]"
    expect staff().get("/animals/{tofu}").json_at("is_settling_in") == "true"
  })
}
