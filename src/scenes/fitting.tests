// Rules 1 and 2: an animal is only sent to a home that suits it, and whose animals it gets along
// with.
import time
import server/scenarios { wait }
import ../main { with_server }
import ./steps {
  add_animal, add_home, approved_home, bond, bring_back, conflict, failed, foster_in, home_of,
  inspect, needs_room, no_dogs, only_animal, passed, place, places_left_in, race, refused_join,
  restrict, set_needs, set_rooms, staff, status_of,
}

with scenarios

test "a placement keeps out those whom the animal can't live with, until it leaves" {
  with_server(() => {
    (home, cat, dog) =
      (approved_home(), add_animal("cat", restrictions: no_dogs), add_animal("dog"))
    expect staff().get("/animals/{dog}/homes").json_at("items.0.fits") == "true"
    expect place(cat, home).status() == 204 and home_of(cat) == home
    expect conflict(place(cat, home)) == "already_there"
    expect conflict(place(dog, "nowhere")) == "no_such_home"
    expect conflict(staff().delete("/homes/{home}")) == "has_animals"

    why = `[{"reason":"not_tolerated_by","name":"a cat","is_pet":false}]`
    expect staff().get("/animals/{dog}/homes").json_at("items.0.obstacles") == why
    refused = place(dog, home)
    expect refused.status() == 409 and refused.json_at("obstacles") == why

    expect bring_back(cat).status() == 204 and home_of(cat) is none
    expect place(dog, home).status() == 204
    expect place(cat, home).text_at("obstacles.0.reason") == "cannot_live_with"
  })
}

test "when a cat and a dog that clash are sent to a home at once, only one gets in" {
  with_server(() => {
    (home, cat, dog) =
      (approved_home(), add_animal("cat", restrictions: no_dogs), add_animal("dog"))
    statuses = race(ann => place(cat, home, ann), bob => place(dog, home, bob))
    expect statuses.has(204) and statuses.has(409)
  })
}

test "a join gets no animal into a home that doesn't suit it" {
  with_server(() => {
    a = approved_home(places: 4)
    (miso, rex, kitten) = (foster_in(a), foster_in(a, "dog"), add_animal("cat"))
    if each(true, false) { _ = bond([miso, foster_in(a)]) }
    why = match each(0..9) {
      0 => {
        _ = inspect(a, failed)
        `{"reason":"failed_inspection"}`
      }
      1 => {
        _ = inspect(a, passed(places: 4, lapses_at: "2027-03-01T10:00:00Z"))
        wait(1h)
        `{"reason":"lapsed"}`
      }
      2 => {
        _ = staff().patch("/animals/{kitten}", `{"species":"rabbit"}`)
        `{"reason":"kind_not_approved"}`
      }
      3 => {
        set_needs(kitten, ["bottle_feeding"])
        `{"reason":"need_not_approved","need":"bottle_feeding"}`
      }
      4 => {
        _ = staff().patch("/homes/{a}", `{"children":[{"born":"2024-01-01"}]}`)
        restrict(kitten, `{"min_child_age":8}`)
        `{"reason":"child_too_young"}`
      }
      5 => {
        restrict(kitten, no_dogs)
        `{"reason":"cannot_live_with","name":"a dog","is_pet":false}`
      }
      6 => {
        restrict(rex, only_animal)
        `{"reason":"not_tolerated_by","name":"a dog","is_pet":false}`
      }
      7 => {
        _ = inspect(a, passed(places: 4 - places_left_in(a)))
        `{"reason":"full"}`
      }
      else => {
        set_rooms(a, 1)
        for animal in [rex, kitten] { restrict(animal, needs_room) }
        `{"reason":"no_separate_room"}`
      }
    }

    expect refused_join(kitten, miso, "does_not_fit") == "[{why}]"
  })
}

test "a child who was born on February 29 is old enough from March 1, by UTC" {
  with_server(() => {
    a = add_home(`{"name":"A","children":[{"born":"2020-02-29"}]}`)
    _ = inspect(a, passed(places: 4, lapses_at: "2035-01-01T00:00:00Z"))
    rex = add_animal("dog", restrictions: `{"min_child_age":9}`)
    eve = time.parse("2029-02-28T23:59:00Z") else panic("that's a time")
    wait(eve - Clock.now())
    expect staff().get("/homes/{a}").int_at("approval.youngest_child_age") == 8
    refused = place(rex, a)
    expect conflict(refused) == "does_not_fit"
    expect refused.json_at("obstacles") == `[{"reason":"child_too_young"}]`

    wait(2m)
    expect staff().get("/homes/{a}").int_at("approval.youngest_child_age") == 9
    expect place(rex, a).status() == 204
  })
}

test "a pet's needs and min_child_age keep nobody out, and it takes no place" {
  with_server(() => {
    a = add_home(
      `{"name":"A","children":[{"born":"2026-10-01"}],"pets":[{"name":"Bun",`
        + `"species":"rabbit","size":"small","needs":["medication"],`
        + `"restrictions":{"min_child_age":18}}]}`
    )
    _ = inspect(a, passed(places: 4))
    _ = foster_in(a)
    expect status_of(a) == "approved" and places_left_in(a) == 3
    expect staff().get("/concerns").int_at("items.size") == 0
  })
}
