// Rules 4 and 6: staff are offered a chain if there is one. It has at most three moves, and each is
// allowed when it happens.
import json
import server/scenarios
import ../chains { Move, Moves, Plan }
import ../main { with_server }
import ./steps {
  Crowded, add_animal, add_cats, all_in, approved_home, bond, cats_alone, conflict, finding_for,
  foster_in, goes_with, home_of, mark, no_dogs, offers, place, proposal_for, race, refusal, send,
  staff,
}

with scenarios

test "staff are offered a chain for an animal that fits nowhere, and can carry it out" {
  with_server(() => {
    (home, spare) = (approved_home(), approved_home())
    (cat, dog) =
      (add_animal("cat", restrictions: no_dogs), add_animal("dog", "large", `{"min_child_age":10}`))
    _ = staff().patch("/homes/{spare}", `{"children":[{"born":"2024-01-01"}]}`)
    expect finding_for(dog) == "fits_now"
    _ = place(cat, home)

    proposal = proposal_for(dog)
    expect proposal.text_at("finding") == "fits_after_moves"
    plan = proposal.json_at("plan")
    expect json.decode<Plan>(plan) == Plan {
      moves: [Move { animal_id: cat, from: home, to: spare }],
      from: :shelter,
      mates: some([]),
      home_id: home,
    }

    expect home_of(cat) == home

    // The mark also stops a plan that was made before it.
    mark(cat, true)
    expect proposal_for(dog).body == `{"finding":"no_chain","plan":null}`
    expect finding_for(cat) == "settling_in"
    expect conflict(send(dog, plan)) == "settling_in"

    mark(cat, false)
    expect send(dog, plan).status() == 204
    expect home_of(cat) == spare and home_of(dog) == home
    expect proposal_for("nobody").status() == 404
  })
}

test "a chain moves a pair together or not at all" {
  with_server(() => {
    (a, cats, rex) = (approved_home(), add_cats(2).reversed(), add_animal("dog"))
    _ = bond(cats)
    expect place(cats[0], a).status() == 204
    for _ in 0..2 { _ = approved_home(places: 1, accepts: cats_alone) }
    expect finding_for(rex) == "no_chain"

    d = approved_home(places: 2, accepts: cats_alone)
    proposal = proposal_for(rex)
    expect offers(proposal, "fits_after_moves", from: "shelter", home: a)
      and goes_with(proposal, [])
    move =
      json.object().put("animal_id", cats[0]).put("with", cats[1..]).put("from", a).put("to", d)
    expect proposal.json_at("plan.moves") == "[{move.finish()}]"

    plan = proposal.json_at("plan")
    without = plan.replace(`"with":["` + cats[1] + `"],`, "")
    expect refusal(send(rex, without)) == "bond_changed at step 1"
    expect send(rex, plan).status() == 204 and all_in(cats, d) and home_of(rex) == a
  })
}

test "a chain of four moves is refused" {
  with_server(() => {
    moves = [`{"animal_id":"a","from":"b","to":"c"}`; 4].join(",")
    body = `{"home_id":"b","moves":[` + moves + "]}"
    expect send(add_animal("cat"), body).status() == 400
  })
}

test "moving a bond is one of a chain's three moves, however many go" {
  with_server(() => {
    (a, b) = (approved_home(places: 4), approved_home(places: 4, accepts: `[{"species":"dog"}]`))
    dogs = List.filled_by(4, _ => foster_in(a, "dog"))
    (miso, tofu) = (add_animal("cat"), add_animal("cat", restrictions: no_dogs))
    _ = bond([miso, tofu])
    expect finding_for(miso) == "no_chain"

    _ = bond(dogs[1..3])
    proposal = proposal_for(miso)
    expect offers(proposal, "fits_after_moves", from: "shelter", home: a)
      and goes_with(proposal, [tofu])
    moves = json.decode<Moves>(proposal.json_at("plan.moves"))
    expect moves.size == 3 and moves.all(move => move.from == a and move.to == b)
    expect send(miso, proposal.json_at("plan")).status() == 204
    expect all_in(dogs, b) and all_in([miso, tofu], a)
  })
}

test "when a chain and a placement want the same place, only one gets it" {
  with_server(() => {
    (crowded, rival) = (Crowded(), add_animal("cat"))
    statuses = race(ann => crowded.carry_out(ann), bob => place(rival, crowded.spare, bob))
    if statuses == [204, 409] {
      expect crowded.is_done() and home_of(rival) is none
    } else {
      expect statuses == [409, 204] and crowded.is_untouched()
    }
  })
}

test "a plan reserves nothing, and is judged again when it's sent" {
  with_server(() => {
    (a, b) = (approved_home(places: 4), approved_home(places: 4))
    (miso, rex) = (add_animal("cat", restrictions: no_dogs), add_animal("dog"))
    (for_rex, for_miso) = (proposal_for(rex), proposal_for(miso))
    expect offers(for_rex, "fits_now", from: "shelter", home: a)
    expect offers(for_miso, "fits_now", from: "shelter", home: a)

    expect send(miso, for_miso.json_at("plan")).status() == 204
    refused = send(rex, for_rex.json_at("plan"))
    expect refusal(refused) == "does_not_fit at step 1"
    expect refused.json_at("obstacles")
      == `[{"reason":"not_tolerated_by","name":"a cat","is_pet":false}]`
    expect offers(proposal_for(rex), "fits_now", from: "shelter", home: b)
  })
}
