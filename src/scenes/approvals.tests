// Rule 3: the approvals and concerns that staff see are true right now.
import server/scenarios { kill, start, wait }
import ../main { with_server }
import ./steps {
  add_animal, add_home, approved_home, etag_of, failed, foster_in, inspect, no_dogs, passed, place,
  set_needs, staff,
}

with scenarios

test "the approval follows each placement and each change to the household" {
  with_server(() => {
    (home, cat) = (approved_home(), add_animal("cat", restrictions: no_dogs))
    expect staff().get("/homes/{home}").int_at("approval.accepts.size") == 2
    _ = place(cat, home)
    shown = staff().get("/homes/{home}")
    expect shown.json_at("approval.accepts")
      == `[{"species":"cat","sizes":["small","medium","large"]}]`
    expect shown.int_at("approval.places_left") == 1 and shown.text_at("fosters.0.id") == cat

    changed = staff().patch("/homes/{home}", `{"children":[{"born":"2021-03-02"}]}`)
    expect changed.int_at("approval.youngest_child_age") == 5
    _ = staff().delete("/animals/{cat}")
    wait(24h)
    shown_later = staff().get("/homes/{home}")
    expect shown_later.int_at("approval.youngest_child_age") == 6
    expect shown_later.int_at("approval.accepts.size") == 2
  })
}

test "a fostered animal becomes a concern when its household changes, until that's undone" {
  with_server(() => {
    (home, cat) = (approved_home(), add_animal("cat", restrictions: no_dogs))
    _ = place(cat, home)
    _ = foster_in(home)
    expect staff().get("/concerns").int_at("items.size") == 0

    changed =
      staff().patch("/homes/{home}", `{"pets":[{"name":"Rex","species":"dog","size":"large"}]}`)
    why = `[{"reason":"cannot_live_with","name":"Rex","is_pet":true}]`
    expect changed.json_at("fosters.0.concerns") == why
    concerns = staff().get("/concerns")
    expect concerns.int_at("items.size") == 1 and concerns.text_at("items.0.id") == cat

    _ = staff().patch("/homes/{home}", `{"pets":[]}`)
    expect staff().get("/concerns").int_at("items.size") == 0
  })
}

test "a new restriction makes a concern of both animals that it's about" {
  with_server(() => {
    (home, cat, dog) = (approved_home(), add_animal("cat"), add_animal("dog"))
    for animal in [cat, dog] { _ = place(animal, home) }
    changed = staff().patch("/animals/{cat}", `{"restrictions":{"only_animal":true}}`)
    expect changed.text_at("concerns.0.reason") == "cannot_live_with"
    expect staff().get("/animals/{dog}").text_at("concerns.0.reason") == "not_tolerated_by"
  })
}

test "an inspection that lapses while the server is down still counts" {
  with_server(() => {
    (home, cat) = (add_home(`{"name":"Okafor"}`), add_animal("cat"))
    _ = inspect(home, passed(lapses_at: "2027-03-02T00:00:00Z"))
    expect place(cat, home).status() == 204
    kill()
    wait(24h)
    start([])
    expect staff().get("/concerns").text_at("items.0.concerns.0.reason") == "lapsed"
    expect place(add_animal("cat"), home).text_at("obstacles.0.reason") == "lapsed"
    _ = inspect(home, passed())
    expect staff().get("/concerns").int_at("items.size") == 0
  })
}

test "an ETag never gets staff an old approval, and only If-Match makes a patch conditional" {
  with_server(() => {
    home = approved_home()
    ann = staff().with_header("if-none-match", etag_of("/homes/{home}"))
    _ = inspect(home, failed)
    shown = ann.get("/homes/{home}")
    expect shown.text_at("approval.status") == "failed_inspection"
    expect shown.header("cache-control").contains("no-store")
    expect ann.patch("/homes/{home}", `{"name":"Moreau"}`).status() == 200
  })
}

test "a page of concerns skips the animals that have none" {
  with_server(() => {
    a = approved_home(places: 4)
    cats = List.filled_by(4, _ => foster_in(a))
    for cat in [cats[1], cats[3]] { set_needs(cat, ["recovery"]) }
    first = staff().get("/concerns?limit=1")
    expect first.int_at("items.size") == 1 and first.text_at("items.0.id") == cats[1]
    second = staff().get("/concerns?limit=1&from={first.text_at("next")}")
    expect second.int_at("items.size") == 1 and second.text_at("items.0.id") == cats[3]
    expect second.json_at("next") == "null"

    for (limit, status) in [(200, 200), (0, 400), (201, 400)] {
      expect staff().get("/concerns?limit={limit}").status() == status
    }
  })
}
