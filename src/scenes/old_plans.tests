// Rule 9: a plan or a join that has been overtaken takes no animal from anywhere that it didn't
// expect.
import json
import server/scenarios { Reply }
import ../chains { Move, Moves, Plan }
import ../main { with_server }
import ./steps {
  add_animal, add_cats, add_home, all_in, approved_home, bond, bond_of, bring_back, cats_alone,
  conflict, foster_in, goes_with, home_of, join, mark, offers, place, proposal_for, race, refusal,
  restart, send, staff, try_to_join,
}

with scenarios

// Rex's plan moves Miso from `a` to `b`, and he has since been placed in `c`.
data Overtaken { a: Text, b: Text, c: Text, miso: Text, rex: Text, proposal: Reply }

fn Overtaken.new() -> Overtaken {
  (a, b) = (approved_home(places: 1), approved_home(accepts: cats_alone))
  (miso, rex) = (foster_in(a), add_animal("dog"))
  proposal = proposal_for(rex)
  c = approved_home()
  expect place(rex, c, staff("bob")).status() == 204
  Overtaken { a, b, c, miso, rex, proposal }
}

// ## A plan's `from`

test "an old plan doesn't take an animal from the home that a colleague chose" {
  with_server(() => {
    (a, b, rex) = (approved_home(), approved_home(), add_animal("dog"))
    first = proposal_for(rex)
    expect place(rex, b, staff("bob")).status() == 204
    expect refusal(send(rex, first.json_at("plan"))) == "not_there at step 1" and home_of(rex) == b
    expect offers(first, "fits_now", from: "shelter", home: a)
      and first.json_at("plan.moves") == "[]"

    second = proposal_for(rex)
    expect offers(second, "fits_now", from: b, home: a)
    expect send(rex, second.json_at("plan")).status() == 204 and home_of(rex) == a
    expect refusal(send(rex, second.json_at("plan"))) == "not_there at step 1"
  })
}

test "an old plan makes none of its moves, unless it's sent without `from`" {
  with_server(() => {
    Overtaken { a, b, c, miso, rex, proposal } = Overtaken()
    expect refusal(send(rex, proposal.json_at("plan"))) == "not_there at step 2"
    expect home_of(miso) == a and home_of(rex) == c
    restart()
    expect home_of(miso) == a and home_of(rex) == c

    moves: Moves = [Move { animal_id: miso, from: a, to: b }]
    expect offers(proposal, "fits_after_moves", from: "shelter", home: a)
    expect proposal.json_at("plan.moves") == json.encode(moves)
    expect send(rex, json.encode(Plan { moves, home_id: a })).status() == 204
    expect home_of(miso) == b and home_of(rex) == a
  })
}

test "an old plan is refused at the first of its steps that fails" {
  with_server(() => {
    Overtaken { miso, rex, proposal, .. } = Overtaken()
    expect bring_back(miso).status() == 204
    expect refusal(send(rex, proposal.json_at("plan"))) == "not_there at step 1"
  })
}

test "`from` is judged before anything else about the newcomer's step, and may not be null" {
  with_server(() => {
    (a, b, cat) = (approved_home(), add_home(`{"name":"Lindqvist"}`), add_animal("cat"))
    expect place(cat, a).status() == 204
    mark(cat, each(true, false))
    to = json.object().put("home_id", each(a, b, "nowhere"))
    plan = to.put("from", each(b, "shelter", "nowhere", "")).finish()
    expect refusal(send(cat, plan)) == "not_there at step 1"
    expect send("nobody", plan).status() == 404
    expect send(cat, `{"from":null,"home_id":"nowhere"}`).status() == 400
  })
}

test "when a plan and a colleague both place an animal from the shelter, only one does" {
  with_server(() => {
    (homes, rex) = ([approved_home(), approved_home()], add_animal("dog"))
    plans = [
      proposal_for(rex).json_at("plan"),
      json.encode(Plan { from: :shelter, home_id: homes[1] }),
    ]
    statuses = race(ann => send(rex, plans[0], ann), bob => send(rex, plans[1], bob))
    winner = statuses.find(204) else panic("neither was placed")
    expect statuses.has(409) and home_of(rex) == homes[winner]
  })
}

// ## A plan's `with`

test "staff may name any member and list the rest in any order, but have to list just those" {
  with_server(() => {
    (a, b, cats, pip) =
      (approved_home(places: 3), approved_home(places: 3), add_cats(3), add_animal("cat"))
    _ = bond(cats)
    expect place(cats[0], a).status() == 204
    wrong: List<List<Text>> = [
      [],
      [cats[0]],
      [cats[0], cats[0]],
      [cats[0], pip],
      cats,
      [cats[2], cats[0], cats[0]],
      [cats[2], cats[0], "nobody"],
    ]
    move = Move { animal_id: cats[1], mates: [cats[2], cats[0]], from: a, to: b }
    for mates in wrong {
      expect refusal(send(cats[1], json.encode(Plan { mates, home_id: b })))
        == "bond_changed at step 1"
      chain = Plan { moves: [Move { ..move, mates }], home_id: a }
      expect refusal(send(pip, json.encode(chain))) == "bond_changed at step 1"
    }

    expect refusal(send(cats[1], json.encode(Plan { from: :home(a), home_id: b })))
      == "bond_changed at step 1"
    expect refusal(send(pip, json.encode(Plan { moves: [move], mates: [cats[0]], home_id: a })))
      == "bond_changed at step 2"
    expect all_in(cats, a) and home_of(pip) is none

    expect send(pip, json.encode(Plan { moves: [move], home_id: a })).status() == 204
      and all_in(cats, b)
    expect bring_back(pip).status() == 204
    expect send(cats[1], json.encode(Plan { mates: move.mates, home_id: a })).status() == 204
      and all_in(cats, a)
  })
}

test "`with` is judged just after `from`, and may not be null" {
  with_server(() => {
    (a, cats, rex) = (approved_home(), add_cats(2), add_animal("dog"))
    _ = bond(cats)
    expect place(cats[0], a).status() == 204
    mark(cats[0], each(true, false))
    to = each(a, "nowhere")
    for (from, code) in [("elsewhere", "not_there"), (a[..], "bond_changed")] {
      own_step = Plan { from: :home(from), home_id: to }
      expect refusal(send(cats[0], json.encode(own_step))) == "{code} at step 1"
      chain = Plan { moves: [Move { animal_id: cats[0], from, to }], home_id: a }
      expect refusal(send(rex, json.encode(chain))) == "{code} at step 1"
    }

    expect send(rex, `{"with":null,"home_id":"a"}`).status() == 400
    expect send(rex, `{"moves":[{"animal_id":"a","with":null,"from":"b","to":"c"}],"home_id":"a"}`)
        .status()
      == 400
  })
}

test "a plan is refused once a bond has been made or ended since it was offered" {
  with_server(() => {
    (a, miso, tofu) = (approved_home(), add_animal("cat"), add_animal("cat"))
    first = proposal_for(miso)
    expect offers(first, "fits_now", from: "shelter", home: a) and goes_with(first, [])
    pair = bond([miso, tofu])
    expect refusal(send(miso, first.json_at("plan"))) == "bond_changed at step 1"
    expect all_in([miso, tofu], none)

    second = proposal_for(miso)
    expect goes_with(second, [tofu]) and staff().delete("/bonds/{pair}").status() == 204
    expect refusal(send(miso, second.json_at("plan"))) == "bond_changed at step 1"
    expect place(miso, a).status() == 204 and home_of(tofu) is none
    expect refusal(send(miso, second.json_at("plan"))) == "not_there at step 1"
  })
}

test "a plan is refused once the bond has grown since it was offered" {
  with_server(() => {
    a = approved_home(places: 4)
    (miso, tofu, pip) = (add_animal("cat"), add_animal("cat"), add_animal("cat"))
    _ = bond([miso, tofu])
    first = proposal_for(miso)
    expect offers(first, "fits_now", from: "shelter", home: a) and goes_with(first, [tofu])
    _ = join(pip, tofu, [miso, tofu, pip])
    expect refusal(send(miso, first.json_at("plan"))) == "bond_changed at step 1"

    second = proposal_for(miso)
    expect goes_with(second, [tofu, pip])
    expect send(miso, second.json_at("plan")).status() == 204 and all_in([miso, tofu, pip], a)
  })
}

// ## A join's `from`

test "a join with `from` doesn't take an animal from the home that a colleague chose" {
  with_server(() => {
    (a, b) = (approved_home(places: 4), approved_home(places: 4))
    (miso, pip, tofu) = (foster_in(a), foster_in(b), add_animal("cat"))
    for from in ["shelter", a, "nowhere"] {
      expect conflict(try_to_join(pip, miso, from: from)) == "not_there"
    }

    null_from = `{"from":null,"companion_id":"` + miso + `"}`
    expect staff().post("/animals/{pip}/join", null_from).status() == 400
    expect home_of(pip) == b and staff().get("/bonds").int_at("items.size") == 0

    expect try_to_join(pip, miso, from: b).status() == 200 and all_in([miso, pip], a)
    expect conflict(try_to_join(pip, miso, from: b)) == "not_there"
    expect conflict(try_to_join(pip, miso)) == "already_bonded"
    joined = try_to_join(tofu, miso, from: "shelter")
    expect joined.status() == 200 and joined.json_at("animal_ids") == json.encode([miso, pip, tofu])
  })
}

test "a join's `from` is judged before any other 409, but after a 404 or a 400" {
  with_server(() => {
    (a, cats, pip) = (approved_home(places: 12), add_cats(12), foster_in(approved_home()))
    _ = bond(cats)
    expect place(cats[0], a).status() == 204
    mark(pip, each(true, false))
    for companion in ["nobody", cats[0], foster_in(approved_home(places: 1))] {
      expect conflict(try_to_join(pip, companion, from: "shelter")) == "not_there"
    }

    expect try_to_join("nobody", pip, from: "shelter").status() == 404
    expect try_to_join(pip, pip, from: "shelter").status() == 400
  })
}

test "when a join and a colleague both take an animal from the shelter, only one does" {
  with_server(() => {
    (a, b) = (approved_home(), approved_home())
    (miso, pip) = (foster_in(a), add_animal("cat"))
    statuses = race(
      ann => try_to_join(pip, miso, ann, from: "shelter"),
      bob => send(pip, json.encode(Plan { from: :shelter, home_id: b }), bob),
    )
    if statuses == [200, 409] {
      expect all_in([miso, pip], a)
    } else {
      expect statuses == [409, 204] and home_of(pip) == b and bond_of(pip) is none
    }
  })
}
