// Rules 10 and 11: bonded animals stay in one place, and their bond excuses only their clashes with
// each other and their sharing a room.
import json
import server/scenarios
import ../main { with_server }
import ./steps {
  add_animal, add_cats, add_home, all_in, approved_home, bond, bond_of, bring_back, concerns_of,
  conflict, failed, foster_in, goes_with, home_of, home_with_rooms, inspect, lacks_room, needs_room,
  offers, only_animal, passed, place, places_left_in, proposal_for, race, restart, restrict, send,
  set_needs, set_rooms, staff, try_to_bond, try_to_join,
}

with scenarios

data SeenObstacle is json.Json { reason: Text, animal_id: Text? }

// ## Making and ending bonds

test "animals that are together can be bonded, until only one of them is left" {
  with_server(() => {
    (miso, tofu, pip) = (add_animal("cat"), add_animal("cat"), foster_in(approved_home()))
    expect try_to_bond([miso]).status() == 400 and try_to_bond([miso, miso]).status() == 400
    expect conflict(try_to_bond([miso, "nobody"])) == "no_such_animal"
    expect conflict(try_to_bond([miso, pip])) == "not_together"
    pair = bond([miso, tofu])
    expect bond_of(miso) == pair and bond_of(tofu) == pair and bond_of(pip) is none
    expect conflict(try_to_bond([tofu, pip])) == "already_bonded"
    expect conflict(try_to_bond([tofu, pip, "nobody"])) == "no_such_animal"

    restart()
    listed = staff().get("/bonds")
    expect listed.int_at("items.size") == 1 and listed.text_at("items.0.id") == pair
    expect listed.json_at("items.0") == staff().get("/bonds/{pair}").body
    expect staff().delete("/animals/{tofu}").status() == 204
    expect bond_of(miso) is none and staff().get("/bonds/{pair}").status() == 404
  })
}

test "a bond has up to twelve members, and keeps their order when one leaves" {
  with_server(() => {
    cats = add_cats(13).reversed()
    expect try_to_bond(cats).status() == 400
    litter = bond(cats[..12])
    expect staff().delete("/animals/{cats[0]}").status() == 204
    expect staff().get("/bonds/{litter}").json_at("animal_ids") == json.encode(cats[1..12])
    expect staff().patch("/animals/{cats[1]}", `{"name":"Miso"}`).text_at("bond_id") == litter
  })
}

test "bonds are listed in pages, and can be ended" {
  with_server(() => {
    cats = add_cats(4)
    (first, second) = (bond(cats[..2]), bond(cats[2..]))
    next = staff().get("/bonds?limit=1").text_at("next")
    expect staff().get("/bonds?from={next}").text_at("items.0.id") == second
    expect staff().delete("/bonds/{first}").status() == 204
    expect staff().delete("/bonds/{first}").status() == 404
    expect cats.map(cat => bond_of(cat)) == [none, none, some(second), some(second)]
  })
}

test "when two bonds want the same animal at once, only one gets it" {
  with_server(() => {
    cats = add_cats(3)
    statuses = race(ann => try_to_bond(cats[..2], ann), bob => try_to_bond(cats[1..], bob))
    expect statuses.has(201) and statuses.has(409)
  })
}

// ## Staying together

test "a mother who hates cats is placed with her litter in one room, or none of them is" {
  with_server(() => {
    a = home_with_rooms(1, places: 4)
    cats = List.filled_by(4, _ => add_animal("cat", restrictions: needs_room))
    restrict(cats[0], `{"not_with":[{"species":"cat"}]}`)
    set_needs(cats[2], ["bottle_feeding"])
    _ = bond(cats)
    refused = place(cats[0], a)
    expect conflict(refused) == "does_not_fit" and all_in(cats, none)
    expect refused.json_at("obstacles")
      == `[{"reason":"need_not_approved","animal_id":"` + cats[2] + `","need":"bottle_feeding"}]`

    set_needs(cats[2], [])
    expect place(cats[0], a).status() == 204 and all_in(cats, a)
    expect cats.all(cat => concerns_of(cat) == "[]")
    expect staff().get("/homes/{a}").int_at("approval.separate_rooms_left") == 0
    expect bring_back(cats[3]).status() == 204 and all_in(cats, none)
  })
}

test "when one cat is placed as it's bonded to another, they aren't left bonded and apart" {
  with_server(() => {
    (home, cats) = (approved_home(), add_cats(2))
    statuses = race(ann => try_to_bond(cats, ann), bob => place(cats[0], home, bob))
    if statuses == [201, 204] {
      expect all_in(cats, home)
    } else {
      expect statuses == [409, 204] and bond_of(cats[0]) is none and home_of(cats[1]) is none
    }
  })
}

test "when a companion is moved as an animal joins it, they end up together" {
  with_server(() => {
    (a, b) = (approved_home(), approved_home())
    (miso, tofu) = (foster_in(a), add_animal("cat"))
    statuses = race(ann => try_to_join(tofu, miso, ann), bob => place(miso, b, bob))
    expect statuses == [200, 204] and all_in([miso, tofu], b)
  })
}

// ## What a bond excuses

test "a bond excuses its members' clashes and lets them share a room, but not with a third" {
  with_server(() => {
    a = home_with_rooms(1, places: 3)
    (miso, tofu, pip) = (foster_in(a), foster_in(a), foster_in(a))
    for cat in [miso, tofu] { restrict(cat, `{"only_animal":true,"separate_room":true}`) }
    _ = bond([miso, tofu])
    expect concerns_of(miso) == `[{"reason":"cannot_live_with","name":"a cat","is_pet":false}]`
    expect staff().get("/animals/{pip}").int_at("concerns.size") == 2

    expect bring_back(pip).status() == 204 and staff().get("/concerns").int_at("items.size") == 0
    set_rooms(a, 2)
    expect staff().get("/homes/{a}").int_at("approval.separate_rooms_left") == 1
    set_rooms(a, 0)
    restrict(tofu, `{"separate_room":false}`)
    expect concerns_of(miso) == lacks_room and concerns_of(tofu) == "[]"
  })
}

test "a pair of loners is offered the home with two places, and clash there once their bond ends" {
  with_server(() => {
    (a, b) = (approved_home(places: 1), approved_home())
    (miso, tofu) =
      (add_animal("cat", restrictions: only_animal), add_animal("cat", restrictions: only_animal))
    pair = bond([miso, tofu])
    candidates = staff().get("/animals/{tofu}/homes")
    expect candidates.text_at("items.0.home_id") == a
      and candidates.json_at("items.0.obstacles") == `[{"reason":"full"}]`
    expect candidates.json_at("items.1.fits") == "true"

    proposal = proposal_for(tofu)
    expect offers(proposal, "fits_now", from: "shelter", home: b) and goes_with(proposal, [miso])
    expect send(tofu, proposal.json_at("plan")).status() == 204 and all_in([miso, tofu], b)
    expect concerns_of(miso) == "[]" and concerns_of(tofu) == "[]"
    expect places_left_in(b) == 0

    expect staff().delete("/bonds/{pair}").status() == 204 and all_in([miso, tofu], b)
    for cat in [miso, tofu] {
      expect json.decode<List<SeenObstacle>>(concerns_of(cat)).map(one => one.reason)
        == ["cannot_live_with", "not_tolerated_by"]
    }
  })
}

test "a bond is told of a home's own obstacles once, and of the others for each member" {
  with_server(() => {
    home = add_home(`{"name":"Okafor","pets":[{"name":"Rex","species":"dog","size":"large"}]}`)
    shared_reasons: List<Text> = match each(0..3) {
      0 => ["not_inspected"]
      1 => {
        _ = inspect(home, failed)
        ["failed_inspection"]
      }
      else => {
        _ = inspect(
          home,
          passed(places: 1, lapses_at: "2027-02-02T00:00:00Z"),
          "2027-02-01T00:00:00Z",
        )
        ["lapsed", "full"]
      }
    }

    cats = add_cats(2)
    for cat in cats { restrict(cat, `{"only_animal":true,"separate_room":true}`) }
    _ = bond(cats)
    listed = staff().get("/animals/{cats[1]}/homes").json_at("items.0.obstacles")
    expect place(cats[1], home).json_at("obstacles") == listed
    seen = json.decode<List<SeenObstacle>>(listed)
    expect seen.filter(one => one.animal_id is none).map(one => one.reason)
      == shared_reasons + ["no_separate_room"]
    expect seen.filter(one => one.animal_id is not none)
      == cats.map(cat => SeenObstacle { reason: "cannot_live_with", animal_id: cat })
  })
}
