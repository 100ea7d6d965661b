// A scene runs the real server on a simulated network, disk and clock, which starts on 2027-03-01
// just after 09:00 UTC. The scenes here range over all the routes. Those about one of the rules in
// NOTES.md are in scenes/, where each file begins by naming its rules.
import server/access_test { Customer }
import server/request_search
import server/scenarios { anonymous, served_routes }
import ./routes_model
import ./scenes/steps {
  Crowded, add_animal, add_cats, approved_home, bond, mark, no_dogs, place, staff, try_to_join,
}

with scenarios

pub fn with_server(scene: fn()) {
  tokens = "STAFF_TOKENS=ann:[REDACTED]ann,bob:[REDACTED]bob"
  scenarios.run(main, settings: [tokens], scene)
}

test "whatever staff do, the routes agree with a plain model" (seed: u64) {
  with_server(() => routes_model.compare(staff(), seed))
}

// Rule 7: only staff can see or change anything.
test "every route but the health check turns away a stranger" {
  with_server(() => {
    for (method, pattern) in served_routes() {
      if pattern == "/healthz" { continue }
      for stranger in [anonymous(), staff("eve")] {
        expect stranger.call(method, pattern.replace(":id", "x"), "").status() == 401
      }
    }
  })
}

// Passes through the states that are hard to reach by chance, for the search below to vary.
fn set_up_shelter(_name: Str) -> Customer {
  crowded = Crowded()
  _ = crowded.carry_out()
  mark(crowded.resident, true)
  _ = place(add_animal("cat", restrictions: no_dogs), approved_home())
  litter = add_cats(3)
  _ = bond(litter)
  _ = place(litter[0], approved_home(places: 4))
  _ = try_to_join(add_animal("cat"), litter[0])
  Customer { people: [staff("ann"), staff("bob")] }
}

// This sends generated requests, and fails if one breaks a rule in state_rules.stet, panics or gets
// a 500.
test "no sequence of requests breaks a rule" (seed: request_search.Seed) {
  request_search.run(with_server, seed, set_up_shelter)
}
