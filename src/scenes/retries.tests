// A write that's repeated under its Idempotency-Key is only done once.
import json
import server/scenarios { wait }
import ../main { with_server }
import ./steps {
  add_home, conflict, failed, inspect, inspection_count, passed, restart, staff, status_of, tree_of,
}

with scenarios

test "a retried pass doesn't approve a home that has since failed, until its key is seven days old" {
  with_server(() => {
    a = add_home(`{"name":"A"}`)
    (ann, path) = (staff().with_header("idempotency-key", "key"), "/homes/{a}/inspections")
    report = json.object().put("outcome", tree_of(passed())).finish()
    (first_used, first) = (Clock.now(), ann.post(path, report))
    expect first.status() == 201
    wait(1h)
    expect inspect(a, failed).status() == 201

    for (age, restarts) in [(25h, false), (167h, true), (168h - 1m, false)] {
      wait(first_used + age - Clock.now())
      if restarts { restart() }

      repeated = ann.post(path, report)
      expect repeated.status() == 201 and repeated.body == first.body
      expect inspection_count(a) == 2 and status_of(a) == "failed_inspection"
    }

    // The repeats haven't made the key last longer.
    wait(2m)
    expect ann.post(path, report).status() == 201 and inspection_count(a) == 3
  })
}

test "a key serves one write, whose repeat gets the first reply even once the animal has gone" {
  with_server(() => {
    ann = staff().with_header("idempotency-key", "key")
    miso = `{"name":"Miso","species":"cat","size":"small"}`
    first = ann.post("/animals", miso)
    expect first.status() == 201
    expect conflict(ann.post("/animals", miso.replace("Miso", "Tofu"))) == "key_reused"

    expect staff().delete("/animals/{first.text_at("id")}").status() == 204
    repeated = ann.post("/animals", miso)
    expect repeated.status() == 201 and repeated.body == first.body
    expect staff().get("/animals").int_at("items.size") == 0
  })
}
