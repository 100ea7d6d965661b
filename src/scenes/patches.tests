// Rule 14: a patch that names an ETag never overwrites a change that its sender hasn't seen.
import json
import tasks
import server/scenarios
import ../animals { Profile, Species }
import ../main { with_server }
import ./steps {
  add_animal, approved_home, bond, conflict, etag_of, if_match, inspect, mark, passed, place,
  restart, staff, try_to_join,
}

with scenarios

fn avoided_by(path: Str) -> List<Species> {
  json.decode<Profile>(staff().get(path).json_at("profile")).restrictions.not_with
    .map(group => group.species)
}

// There are few rows and names, so that edits often collide, change nothing or undo each other.
type Row = first_home | second_home | first_animal | second_animal
type RowName = red | green
type Condition = unconditional | as_last_seen | as_seen_of(Row)
type Turn = look(Row) | rename(Row, RowName, Condition) | inspect_homes | place_and_mark | restart
type Turns = List<(Bool, Turn)> where it.size <= 24

// `edits` counts the patches that had changed the row by then.
data Sighting { etag: Text, edits: Int = 0 }

test "a patch from an old list of children doesn't erase the baby that a colleague added" {
  with_server(() => {
    a = approved_home(places: 4)
    (path, first) = ("/homes/{a}", etag_of("/homes/{a}"))
    with_baby = staff("bob").patch(path, `{"children":[{"born":"2026-10-01"}]}`)
    second = with_baby.header("etag")
    expect with_baby.status() == 200 and second != first

    expect if_match(first).patch(path, `{"children":[{"born":"2011-06-01"}]}`).status() == 412
    expect staff().get(path).json_at("household.children") == `[{"born":"2026-10-01"}]`
    refused = place(add_animal("dog", restrictions: `{"min_child_age":12}`), a)
    expect conflict(refused) == "does_not_fit"
      and refused.json_at("obstacles") == `[{"reason":"child_too_young"}]`

    ann = if_match(second).with_header("idempotency-key", "key")
    both = `{"children":[{"born":"2026-10-01"},{"born":"2011-06-01"}]}`
    (saved, repeated) = (ann.patch(path, both), ann.patch(path, both))
    expect saved.status() == 200 and repeated.status() == 200 and repeated.body == saved.body
    expect repeated.header("etag") == saved.header("etag") and etag_of(path) == saved.header("etag")
  })
}

test "a patch from an old profile doesn't erase a restriction, unless it has no If-Match" {
  with_server(() => {
    rex = staff().post("/animals", `{"name":"Rex","species":"dog","size":"small"}`)
    (path, ann) = ("/animals/{rex.text_at("id")}", if_match(rex.header("etag")))
    no_rabbits = `{"restrictions":{"not_with":[{"species":"rabbit"}]}}`
    expect ann.patch(path, `{"restrictions":{"not_with":[{"species":"cat"}]}}`).status() == 200
    expect ann.patch(path, no_rabbits).status() == 412 and avoided_by(path) == [:cat]
    for list in ["animals", "homes"] {
      expect ann.patch("/{list}/nobody", `{"name":"Rex"}`).status() == 404
    }

    expect ann.patch("/animals/nobody", no_rabbits).status() == 404
    expect staff().patch(path, no_rabbits).status() == 200 and avoided_by(path) == [:rabbit]
  })
}

test "an ETag outlasts all but an edit, and of ten patches that send it at once, one is saved" {
  with_server(() => {
    added = [
      staff().post("/homes", `{"name":"A"}`),
      staff().post("/animals", `{"name":"Miso","species":"cat","size":"small"}`),
    ]
    (a, miso) = (added[0].text_at("id"), added[1].text_at("id"))
    expect inspect(a, passed(places: 4)).status() == 201
    _ = bond([miso, add_animal("cat")])
    expect place(miso, a).status() == 204
    mark(miso, true)
    restart()
    paths = ["/homes/{a}", "/animals/{miso}"]
    for i, path in paths { expect etag_of(path) == added[i].header("etag") }

    i = each(0, 1)
    statuses = simulate(only: [], () => tasks.map_index(10, n => {
      body = json.object().put("name", "name {n}").finish()
      if_match(added[i].header("etag")).patch(paths[i], body).status()
    }))

    winner = statuses.find(200) else panic("none was saved")
    expect statuses.count(status => status == 412) == 9
    expect staff().get(paths[i]).text_at(["household.name", "profile.name"][i]) == "name {winner}"
  })
}

test "If-Match may list several tags or be *, and one that's weak or malformed matches nothing" {
  with_server(() => {
    path = "/homes/{approved_home()}"
    etag = etag_of(path)
    for wrong in [" ", ",", "W/{etag}", etag.trim_chars(`"`), `""`] {
      expect if_match(wrong).patch(path, `{"name":"Moreau"}`).status() == 412
    }

    expect if_match(`"other", ` + etag).patch(path, `{"name":"Moreau"}`).status() == 200
    expect if_match("*").patch(path, `{"name":"Lindqvist"}`).status() == 200
  })
}

test "only a patch looks at If-Match" {
  with_server(() => {
    path = "/animals/{add_animal("cat")}"
    ann = if_match(etag_of(path))
    expect staff().patch(path, `{"name":"Tofu"}`).status() == 200
    expect ann.put("{path}/settling-in", `{"is_settling_in":true}`).status() == 200
    expect ann.delete(path).status() == 204
  })
}

test "a patch with If-Match is saved exactly when its sender has seen every edit" (turns: Turns) {
  with_server(() => {
    added = List.filled_by(2, _ => staff().post("/homes", `{"name":"red"}`)) + List.filled_by(
      2,
      _ => staff().post("/animals", `{"name":"red","species":"cat","size":"small"}`),
    )
    ids = added.map(reply => reply.text_at("id"))
    paths = List.filled_by(4, at => "/{["homes", "animals"][at / 2]}/{ids[at]}")
    var names = [RowName.red; 4], edits = [0; 4]
    var latest = added.map(reply => Sighting { etag: reply.header("etag") })
    var seen_by = [copy latest, copy latest]
    for (is_bob, turn) in turns {
      edit seen = seen_by[Int(is_bob)]
      name = if is_bob { "bob" } else { "ann" }
      match turn {
        :look(row) => seen[Int(row)] = latest[Int(row)]
        :rename(row, to, condition) => {
          at = Int(row)
          source: Row? = match condition {
            :unconditional => none
            :as_last_seen => row
            :as_seen_of(other) => other
          }

          by = if source is some(its) { if_match(seen[Int(its)].etag, name) } else { staff(name) }
          reply = by.patch(paths[at], json.object().put("name", to.name).finish())
          is_up_to_date = source is none or (source == row and seen[at].edits == edits[at])
          expect reply.status() == if is_up_to_date { 200 } else { 412 }
          if is_up_to_date {
            expect (reply.header("etag") == latest[at].etag) == (names[at] == to)
            if replace(edit names[at], to) != to { edits[at] += 1 }
            latest[at] = Sighting { etag: reply.header("etag"), edits: edits[at] }
            seen[at] = latest[at]
          }
        }
        :inspect_homes => for home in ids[..2] { _ = inspect(home, passed()) }
        :place_and_mark => {
          _ = try_to_join(ids[3], ids[2])
          _ = place(ids[2], ids[Int(is_bob)])
          mark(ids[3], is_bob)
        }
        :restart => restart()
      }

      for at, path in paths {
        shown = staff().get(path)
        expect shown.header("etag") == latest[at].etag
        expect shown.text_at(["household.name", "profile.name"][at / 2]) == names[at].name
      }
    }
  })
}
