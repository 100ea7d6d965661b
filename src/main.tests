// These tests run the real server on a simulated network, disk and clock, which starts on
// 2027-03-01 just after 09:00 UTC.
import json
import tasks
import server/access_test { Customer }
import server/request_search
import server/scenarios { anonymous, served_routes, wait }
import ./animals { Profile, Species }
import ./routes_model
import ./scenes/steps {
  Crowded, add_animal, add_cats, add_home, all_in, approved_home, bond, bond_of, bring_back,
  concerns_of, conflict, etag_of, failed, foster_in, goes_with, home_of, home_with_rooms, if_match,
  inspect, inspection_count, join, lacks_room, mark, needs_room, no_dogs, offers, only_animal,
  passed, place, places_left_in, proposal_for, race, restart, restrict, send, set_needs, set_rooms,
  staff, status_of, tree_of, try_to_bond, try_to_join,
}

with scenarios

pub fn with_server(scene: fn()) {
  tokens = "STAFF_TOKENS=ann:[REDACTED]ann,bob:[REDACTED]bob"
  scenarios.run(main, settings: [tokens], scene)
}

test "animals that are together can be bonded, until only one of them is left" {
  with_server(() => {
    (miso, tofu, pip) = (add_animal("cat"), add_animal("cat"), foster_in(approved_home()))
    expect try_to_bond([miso]).status() == 400 and try_to_bond([miso, miso]).status() == 400
    expect conflict(try_to_bond([miso, "nobody"])) == "no_such_animal"
    expect conflict(try_to_bond([miso, pip])) == "not_together"
    pair = bond([miso, tofu])
    expect bond_of(miso) == pair and bond_of(tofu) == pair and bond_of(pip) is none
    expect conflict(try_to_bond([tofu, pip])) == "already_bonded"
    expect conflict(try_to_bond([tofu, pip, "nobody"])) == "no_such_animal"

    restart()
    listed = staff().get("/bonds")
    expect listed.int_at("items.size") == 1 and listed.text_at("items.0.id") == pair
    expect listed.json_at("items.0") == staff().get("/bonds/{pair}").body
    expect staff().delete("/animals/{tofu}").status() == 204
    expect bond_of(miso) is none and staff().get("/bonds/{pair}").status() == 404
  })
}

test "a bond has up to twelve members, and keeps their order when one leaves" {
  with_server(() => {
    cats = add_cats(13).reversed()
    expect try_to_bond(cats).status() == 400
    litter = bond(cats[..12])
    expect staff().delete("/animals/{cats[0]}").status() == 204
    expect staff().get("/bonds/{litter}").json_at("animal_ids") == json.encode(cats[1..12])
    expect staff().patch("/animals/{cats[1]}", `{"name":"Miso"}`).text_at("bond_id") == litter
  })
}

test "bonds are listed in pages, and can be ended" {
  with_server(() => {
    cats = add_cats(4)
    (first, second) = (bond(cats[..2]), bond(cats[2..]))
    next = staff().get("/bonds?limit=1").text_at("next")
    expect staff().get("/bonds?from={next}").text_at("items.0.id") == second
    expect staff().delete("/bonds/{first}").status() == 204
    expect staff().delete("/bonds/{first}").status() == 404
    expect cats.map(cat => bond_of(cat)) == [none, none, some(second), some(second)]
  })
}

test "when two bonds want the same animal at once, only one gets it" {
  with_server(() => {
    cats = add_cats(3)
    statuses = race(ann => try_to_bond(cats[..2], ann), bob => try_to_bond(cats[1..], bob))
    expect statuses.has(201) and statuses.has(409)
  })
}

test "a bond excuses its members' clashes and lets them share a room, but not with a third" {
  with_server(() => {
    a = home_with_rooms(1, places: 3)
    (miso, tofu, pip) = (foster_in(a), foster_in(a), foster_in(a))
    for cat in [miso, tofu] { restrict(cat, `{"only_animal":true,"separate_room":true}`) }
    _ = bond([miso, tofu])
    expect concerns_of(miso) == `[{"reason":"cannot_live_with","name":"a cat","is_pet":false}]`
    expect staff().get("/animals/{pip}").int_at("concerns.size") == 2

    expect bring_back(pip).status() == 204 and staff().get("/concerns").int_at("items.size") == 0
    set_rooms(a, 2)
    expect staff().get("/homes/{a}").int_at("approval.separate_rooms_left") == 1
    set_rooms(a, 0)
    restrict(tofu, `{"separate_room":false}`)
    expect concerns_of(miso) == lacks_room and concerns_of(tofu) == "[]"
  })
}

test "a mother who hates cats is placed with her litter in one room, or none of them is" {
  with_server(() => {
    a = home_with_rooms(1, places: 4)
    cats = List.filled_by(4, _ => add_animal("cat", restrictions: needs_room))
    restrict(cats[0], `{"not_with":[{"species":"cat"}]}`)
    set_needs(cats[2], ["bottle_feeding"])
    _ = bond(cats)
    refused = place(cats[0], a)
    expect conflict(refused) == "does_not_fit" and all_in(cats, none)
    expect refused.json_at("obstacles")
      == `[{"reason":"need_not_approved","animal_id":"` + cats[2] + `","need":"bottle_feeding"}]`

    set_needs(cats[2], [])
    expect place(cats[0], a).status() == 204 and all_in(cats, a)
    expect cats.all(cat => concerns_of(cat) == "[]")
    expect staff().get("/homes/{a}").int_at("approval.separate_rooms_left") == 0
    expect bring_back(cats[3]).status() == 204 and all_in(cats, none)
  })
}

data SeenObstacle is json.Json { reason: Text, animal_id: Text? }

test "a bond is told of a home's own obstacles once, and of the others for each member" {
  with_server(() => {
    home = add_home(`{"name":"Okafor","pets":[{"name":"Rex","species":"dog","size":"large"}]}`)
    shared_reasons: List<Text> = match each(0..3) {
      0 => ["not_inspected"]
      1 => {
        _ = inspect(home, failed)
        ["failed_inspection"]
      }
      else => {
        _ = inspect(
          home,
          passed(places: 1, lapses_at: "2027-02-02T00:00:00Z"),
          "2027-02-01T00:00:00Z",
        )
        ["lapsed", "full"]
      }
    }

    cats = add_cats(2)
    for cat in cats { restrict(cat, `{"only_animal":true,"separate_room":true}`) }
    _ = bond(cats)
    listed = staff().get("/animals/{cats[1]}/homes").json_at("items.0.obstacles")
    expect place(cats[1], home).json_at("obstacles") == listed
    seen = json.decode<List<SeenObstacle>>(listed)
    expect seen.filter(one => one.animal_id is none).map(one => one.reason)
      == shared_reasons + ["no_separate_room"]
    expect seen.filter(one => one.animal_id is not none)
      == cats.map(cat => SeenObstacle { reason: "cannot_live_with", animal_id: cat })
  })
}

test "when one cat is placed as it's bonded to another, they aren't left bonded and apart" {
  with_server(() => {
    (home, cats) = (approved_home(), add_cats(2))
    statuses = race(ann => try_to_bond(cats, ann), bob => place(cats[0], home, bob))
    if statuses == [201, 204] {
      expect all_in(cats, home)
    } else {
      expect statuses == [409, 204] and bond_of(cats[0]) is none and home_of(cats[1]) is none
    }
  })
}

test "a pair of loners is offered the home with two places, and clash there once their bond ends" {
  with_server(() => {
    (a, b) = (approved_home(places: 1), approved_home())
    (miso, tofu) =
      (add_animal("cat", restrictions: only_animal), add_animal("cat", restrictions: only_animal))
    pair = bond([miso, tofu])
    options = staff().get("/animals/{tofu}/homes")
    expect options.text_at("items.0.home_id") == a
      and options.json_at("items.0.obstacles") == `[{"reason":"full"}]`
    expect options.json_at("items.1.fits") == "true"

    proposal = proposal_for(tofu)
    expect offers(proposal, "fits_now", from: "shelter", home: b) and goes_with(proposal, [miso])
    expect send(tofu, proposal.json_at("plan")).status() == 204 and all_in([miso, tofu], b)
    expect concerns_of(miso) == "[]" and concerns_of(tofu) == "[]"
    expect places_left_in(b) == 0

    expect staff().delete("/bonds/{pair}").status() == 204 and all_in([miso, tofu], b)
    for cat in [miso, tofu] {
      expect json.decode<List<SeenObstacle>>(concerns_of(cat)).map(one => one.reason)
        == ["cannot_live_with", "not_tolerated_by"]
    }
  })
}

test "an animal can join a companion that it already shares a full home with" {
  with_server(() => {
    a = approved_home(places: 2)
    (miso, tofu) = (foster_in(a), foster_in(a))
    _ = join(tofu, miso, [miso, tofu])
    expect all_in([miso, tofu], a) and concerns_of(miso) == "[]" and concerns_of(tofu) == "[]"
  })
}

test "a join needs two different animals, of which the one that joins has no bond" {
  with_server(() => {
    (miso, tofu, pip) = (add_animal("cat"), add_animal("cat"), add_animal("cat"))
    pair = bond([miso, tofu])
    expect try_to_join("nobody", pip).status() == 404
    expect try_to_join("nobody", "nobody").status() == 404
    expect try_to_join(pip, pip).status() == 400 and try_to_join(miso, miso).status() == 400
    for animal in [pip[..], "nobody"] {
      expect staff().post("/animals/{animal}/join", `{}`).status() == 400
    }

    expect conflict(try_to_join(miso, "nobody")) == "no_such_animal"
    expect conflict(try_to_join(miso, tofu)) == "already_bonded"
    expect conflict(try_to_join(miso, pip)) == "already_bonded"
    expect try_to_join(pip, miso, anonymous()).status() == 401
    expect staff().get("/bonds/{pair}").json_at("animal_ids") == json.encode([miso, tofu])
    expect bond_of(pip) is none
  })
}

test "a bond grows to twelve members, and takes another only once one has left" {
  with_server(() => {
    (cats, miso, tofu) = (add_cats(11), add_animal("cat"), add_animal("cat"))
    litter = bond(cats)
    expect join(miso, cats[0], cats + [miso]) == litter
    expect conflict(try_to_join(tofu, miso)) == "bond_full" and bond_of(tofu) is none
    expect conflict(try_to_join(cats[0], miso)) == "already_bonded"
    expect staff().delete("/animals/{cats[0]}").status() == 204
    expect join(tofu, miso, cats[1..] + [miso, tofu]) == litter
  })
}

test "kittens join a fostered mother who hates cats, and share her room" {
  with_server(() => {
    a = home_with_rooms(1, places: 4)
    cats = List.filled_by(3, _ => add_animal("cat", restrictions: needs_room))
    (miso, tofu, pip) = (cats[0], cats[1], cats[2])
    restrict(miso, `{"not_with":[{"species":"cat"}]}`)
    expect place(miso, a).status() == 204
    litter = join(tofu, miso, [miso, tofu])
    expect join(pip, tofu, [miso, tofu, pip]) == litter

    restart()
    expect all_in(cats, a) and cats.all(cat => bond_of(cat) == litter and concerns_of(cat) == "[]")
    expect places_left_in(a) == 1
    expect staff().get("/homes/{a}").int_at("approval.separate_rooms_left") == 0
  })
}

test "an animal that joins from another home frees its place, and then goes with its bond" {
  with_server(() => {
    (a, b) = (approved_home(places: 4), approved_home(places: 4))
    (miso, tofu, pip) = (foster_in(a), foster_in(b), foster_in(b))
    _ = join(tofu, miso, [miso, tofu])
    expect all_in([miso, tofu], a) and places_left_in(a) == 2
    expect home_of(pip) == b and places_left_in(b) == 3
    expect bring_back(miso).status() == 204 and all_in([miso, tofu], none)
  })
}

test "an animal that joins a bond at the shelter comes back from its home" {
  with_server(() => {
    a = approved_home(places: 4)
    (miso, tofu, pip) = (add_animal("cat"), add_animal("cat"), foster_in(a))
    pair = bond([miso, tofu])
    expect join(pip, miso, [miso, tofu, pip]) == pair
    expect all_in([miso, tofu, pip], none) and places_left_in(a) == 4
  })
}

test "a full bond is the reason before a mark, and a mark before a full home" {
  with_server(() => {
    (a, cats, tofu) = (approved_home(places: 12), add_cats(12), foster_in(approved_home()))
    _ = bond(cats)
    expect place(cats[0], a).status() == 204
    mark(tofu, true)
    expect conflict(try_to_join(tofu, cats[0])) == "bond_full"
    expect conflict(try_to_join(tofu, foster_in(approved_home(places: 1)))) == "settling_in"
  })
}

test "when two animals join at once, they end up in one bond, or only one gets the last place" {
  with_server(() => {
    places = each(2, 3)
    a = approved_home(places)
    (miso, kittens) = (foster_in(a), add_cats(2))
    statuses =
      race(ann => try_to_join(kittens[0], miso, ann), bob => try_to_join(kittens[1], miso, bob))
    expect statuses.sorted() == if places == 3 { [200, 200] } else { [200, 409] }
    for i, kitten in kittens {
      has_joined = statuses[i] == 200
      expect (home_of(kitten) == a) == has_joined
        and (bond_of(kitten) == bond_of(miso)) == has_joined
    }

    listed = staff().get("/bonds")
    expect listed.int_at("items.size") == 1 and listed.int_at("items.0.animal_ids.size") == places
  })
}

test "when a companion is moved as an animal joins it, they end up together" {
  with_server(() => {
    (a, b) = (approved_home(), approved_home())
    (miso, tofu) = (foster_in(a), add_animal("cat"))
    statuses = race(ann => try_to_join(tofu, miso, ann), bob => place(miso, b, bob))
    expect statuses == [200, 204] and all_in([miso, tofu], b)
  })
}

test "a patch from an old list of children doesn't erase the baby that a colleague added" {
  with_server(() => {
    a = approved_home(places: 4)
    (path, first) = ("/homes/{a}", etag_of("/homes/{a}"))
    with_baby = staff("bob").patch(path, `{"children":[{"born":"2026-10-01"}]}`)
    second = with_baby.header("etag")
    expect with_baby.status() == 200 and second != first

    expect if_match(first).patch(path, `{"children":[{"born":"2011-06-01"}]}`).status() == 412
    expect staff().get(path).json_at("household.children") == `[{"born":"2026-10-01"}]`
    refused = place(add_animal("dog", restrictions: `{"min_child_age":12}`), a)
    expect conflict(refused) == "does_not_fit"
      and refused.json_at("obstacles") == `[{"reason":"child_too_young"}]`

    ann = if_match(second).with_header("idempotency-key", "key")
    both = `{"children":[{"born":"2026-10-01"},{"born":"2011-06-01"}]}`
    (saved, repeated) = (ann.patch(path, both), ann.patch(path, both))
    expect saved.status() == 200 and repeated.status() == 200 and repeated.body == saved.body
    expect repeated.header("etag") == saved.header("etag") and etag_of(path) == saved.header("etag")
  })
}

test "a patch from an old profile doesn't erase a restriction, unless it has no If-Match" {
  with_server(() => {
    rex = staff().post("/animals", `{"name":"Rex","species":"dog","size":"small"}`)
    (path, ann) = ("/animals/{rex.text_at("id")}", if_match(rex.header("etag")))
    no_rabbits = `{"restrictions":{"not_with":[{"species":"rabbit"}]}}`
    expect ann.patch(path, `{"restrictions":{"not_with":[{"species":"cat"}]}}`).status() == 200
    expect ann.patch(path, no_rabbits).status() == 412 and avoided_by(path) == [:cat]
    for list in ["animals", "homes"] {
      expect ann.patch("/{list}/nobody", `{"name":"Rex"}`).status() == 404
    }

    expect ann.patch("/animals/nobody", no_rabbits).status() == 404
    expect staff().patch(path, no_rabbits).status() == 200 and avoided_by(path) == [:rabbit]
  })
}

fn avoided_by(path: Str) -> List<Species> {
  json.decode<Profile>(staff().get(path).json_at("profile")).restrictions.not_with
    .map(group => group.species)
}

test "an ETag outlasts all but an edit, and of ten patches that send it at once, one is saved" {
  with_server(() => {
    added = [
      staff().post("/homes", `{"name":"A"}`),
      staff().post("/animals", `{"name":"Miso","species":"cat","size":"small"}`),
    ]
    (a, miso) = (added[0].text_at("id"), added[1].text_at("id"))
    expect inspect(a, passed(places: 4)).status() == 201
    _ = bond([miso, add_animal("cat")])
    expect place(miso, a).status() == 204
    mark(miso, true)
    restart()
    paths = ["/homes/{a}", "/animals/{miso}"]
    for i, path in paths { expect etag_of(path) == added[i].header("etag") }

    i = each(0, 1)
    statuses = simulate(only: [], () => tasks.map_index(10, n => {
      body = json.object().put("name", "name {n}").finish()
      if_match(added[i].header("etag")).patch(paths[i], body).status()
    }))

    winner = statuses.find(200) else panic("none was saved")
    expect statuses.count(status => status == 412) == 9
    expect staff().get(paths[i]).text_at(["household.name", "profile.name"][i]) == "name {winner}"
  })
}

// There are few rows and names, so that edits often collide, change nothing or undo each other.
type Row = first_home | second_home | first_animal | second_animal
type RowName = red | green
type Condition = unconditional | as_last_seen | as_seen_of(Row)
type Turn = look(Row) | rename(Row, RowName, Condition) | inspect_homes | place_and_mark | restart
type Turns = List<(Bool, Turn)> where it.size <= 24

// `edits` counts the patches that had changed the row by then.
data Sighting { etag: Text, edits: Int = 0 }

test "a patch with If-Match is saved exactly when its sender has seen every edit" (turns: Turns) {
  with_server(() => {
    added = List.filled_by(2, _ => staff().post("/homes", `{"name":"red"}`)) + List.filled_by(
      2,
      _ => staff().post("/animals", `{"name":"red","species":"cat","size":"small"}`),
    )
    ids = added.map(reply => reply.text_at("id"))
    paths = List.filled_by(4, at => "/{["homes", "animals"][at / 2]}/{ids[at]}")
    var names = [RowName.red; 4], edits = [0; 4]
    var latest = added.map(reply => Sighting { etag: reply.header("etag") })
    var seen_by = [copy latest, copy latest]
    for (is_bob, turn) in turns {
      edit seen = seen_by[Int(is_bob)]
      name = if is_bob { "bob" } else { "ann" }
      match turn {
        :look(row) => seen[Int(row)] = latest[Int(row)]
        :rename(row, to, condition) => {
          at = Int(row)
          source: Row? = match condition {
            :unconditional => none
            :as_last_seen => row
            :as_seen_of(other) => other
          }

          by = if source is some(its) { if_match(seen[Int(its)].etag, name) } else { staff(name) }
          reply = by.patch(paths[at], json.object().put("name", to.name).finish())
          is_up_to_date = source is none or (source == row and seen[at].edits == edits[at])
          expect reply.status() == if is_up_to_date { 200 } else { 412 }
          if is_up_to_date {
            expect (reply.header("etag") == latest[at].etag) == (names[at] == to)
            if replace(edit names[at], to) != to { edits[at] += 1 }
            latest[at] = Sighting { etag: reply.header("etag"), edits: edits[at] }
            seen[at] = latest[at]
          }
        }
        :inspect_homes => for home in ids[..2] { _ = inspect(home, passed()) }
        :place_and_mark => {
          _ = try_to_join(ids[3], ids[2])
          _ = place(ids[2], ids[Int(is_bob)])
          mark(ids[3], is_bob)
        }
        :restart => restart()
      }

      for at, path in paths {
        shown = staff().get(path)
        expect shown.header("etag") == latest[at].etag
        expect shown.text_at(["household.name", "profile.name"][at / 2]) == names[at].name
      }
    }
  })
}

test "If-Match may list several tags or be *, and one that's weak or malformed matches nothing" {
  with_server(() => {
    path = "/homes/{approved_home()}"
    etag = etag_of(path)
    for wrong in [" ", ",", "W/{etag}", etag.trim_chars(`"`), `""`] {
      expect if_match(wrong).patch(path, `{"name":"Moreau"}`).status() == 412
    }

    expect if_match(`"other", ` + etag).patch(path, `{"name":"Moreau"}`).status() == 200
    expect if_match("*").patch(path, `{"name":"Lindqvist"}`).status() == 200
  })
}

test "a retried pass doesn't approve a home that has since failed, until its key is seven days old" {
  with_server(() => {
    a = add_home(`{"name":"A"}`)
    (ann, path) = (staff().with_header("idempotency-key", "key"), "/homes/{a}/inspections")
    report = json.object().put("outcome", tree_of(passed())).finish()
    (first_used, first) = (Clock.now(), ann.post(path, report))
    expect first.status() == 201
    wait(1h)
    expect inspect(a, failed).status() == 201

    for (age, restarts) in [(25h, false), (167h, true), (168h - 1m, false)] {
      wait(first_used + age - Clock.now())
      if restarts { restart() }

      repeated = ann.post(path, report)
      expect repeated.status() == 201 and repeated.body == first.body
      expect inspection_count(a) == 2 and status_of(a) == "failed_inspection"
    }

    // The repeats haven't made the key last longer.
    wait(2m)
    expect ann.post(path, report).status() == 201 and inspection_count(a) == 3
  })
}

test "whatever staff do, the routes agree with a plain model" (seed: u64) {
  with_server(() => routes_model.compare(staff(), seed))
}

test "every route but the health check turns away a stranger" {
  with_server(() => {
    for (method, pattern) in served_routes() {
      if pattern == "/healthz" { continue }
      for stranger in [anonymous(), staff("eve")] {
        expect stranger.call(method, pattern.replace(":id", "x"), "").status() == 401
      }
    }
  })
}

// Passes through the states that are hard to reach by chance, for the search below to vary.
fn set_up_shelter(_name: Str) -> Customer {
  crowded = Crowded()
  _ = crowded.carry_out()
  mark(crowded.resident, true)
  _ = place(add_animal("cat", restrictions: no_dogs), approved_home())
  litter = add_cats(3)
  _ = bond(litter)
  _ = place(litter[0], approved_home(places: 4))
  _ = try_to_join(add_animal("cat"), litter[0])
  Customer { people: [staff("ann"), staff("bob")] }
}

// This sends generated requests, and fails if one breaks a rule in state.stet, panics or gets
// a 500.
test "no sequence of requests breaks a rule" (seed: request_search.Seed) {
  request_search.run(with_server, seed, set_up_shelter)
}
