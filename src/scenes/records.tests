// Staff add, change, list and remove homes and animals, and input that makes no sense is refused.
import json
import server/scenarios { anonymous }
import ../main { with_server }
import ./steps { add_animal, add_home, restart, staff, tree_of }

with scenarios

test "staff can add a home, and it survives a crash" {
  with_server(() => {
    household = `{"name":"Okafor","children":[{"born":"2020-05-01"}]}`
    expect anonymous().post("/homes", household).status() == 401
    expect staff().post("/homes", household).text_at("household.name") == "Okafor"
    restart()
    expect staff().get("/homes").text_at("items.0.household.children.0.born") == "2020-05-01"
  })
}

test "a household that makes no sense is refused" {
  with_server(() => {
    household = each(
      `{"name":" "}`,
      `{"name":"Okafor","separate_rooms":-1}`,
      `{"name":"Okafor","children":[{"born":"2020-02-30"}]}`,
      `{"name":"Okafor","kids":[]}`,
      `{"name":"Okafor","pets":[{"name":"Rex","species":"dog"}]}`,
    )
    expect staff().post("/homes", household).status() == 400
  })
}

test "a change to a household keeps what it doesn't mention" {
  with_server(() => {
    home = add_home(`{"name":"Okafor","children":[{"born":"2020-05-01"}]}`)
    expect staff().patch("/homes/{home}", `{"separate_rooms":2}`).status() == 200
    expect staff().patch("/homes/{home}", `{"separate_rooms":-2}`).status() == 400
    shown = staff("bob").get("/homes/{home}")
    expect shown.int_at("household.separate_rooms") == 2
    expect shown.int_at("household.children.size") == 1
  })
}

test "homes are listed in pages, and can be removed" {
  with_server(() => {
    ids = List.filled_by(3, _ => add_home(`{"name":"Okafor"}`))
    first = staff().get("/homes?limit=2")
    second = staff().get("/homes?limit=2&from={first.text_at("next")}")
    expect first.int_at("items.size") == 2 and second.text_at("items.0.id") == ids[2]
    expect second.json_at("next") == "null"
    expect staff().delete("/homes/{ids[0]}").status() == 204
    expect staff().delete("/homes/{ids[0]}").status() == 404
    expect staff().get("/homes/{ids[0]}").status() == 404
  })
}

test "a new restriction is added to an animal's others, and the animal can be removed" {
  with_server(() => {
    cat = add_animal("cat", restrictions: `{"not_with":[{"species":"dog"}]}`)
    expect staff().patch("/animals/{cat}", `{"restrictions":{"min_child_age":8}}`).status() == 200
    shown = staff().get("/animals/{cat}")
    expect shown.int_at("profile.restrictions.min_child_age") == 8
    expect shown.json_at("profile.restrictions.not_with.0.sizes") == `["small","medium","large"]`
    expect staff().get("/animals").text_at("items.0.id") == cat
    expect staff().delete("/animals/{cat}").status() == 204
    expect staff().get("/animals/{cat}").status() == 404
  })
}

test "a restriction that's misspelled or means nothing is refused, and not ignored" {
  with_server(() => {
    change = each(
      `{"restrictions":{"notwith":[{"species":"dog"}]}}`,
      `{"restrictions":{"not_with":[{"species":"dogs"}]}}`,
      `{"restrictions":{"not_with":[{"species":"dog","sizes":[]}]}}`,
      `{"restrictions":{"min_child_age":19}}`,
    )
    expect staff().patch("/animals/{add_animal("cat")}", change).status() == 400
  })
}

test "a household that's over a limit is refused, and isn't saved" {
  with_server(() => {
    child = tree_of(`{"born":"2020-05-01"}`)
    pet = tree_of(`{"name":"Rex","species":"dog","size":"large"}`)
    for household in [
      json.object().put("name", "a".repeat(101)).finish(),
      json.object().put("name", "A").put("separate_rooms", 101).finish(),
      json.object().put("name", "A").put("children", List.filled(51, child)).finish(),
      json.object().put("name", "A").put("pets", List.filled(51, pet)).finish(),
    ] {
      expect staff().post("/homes", household).status() == 400
    }

    expect staff().get("/homes").int_at("items.size") == 0
  })
}
