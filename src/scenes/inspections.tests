// Which inspection a home goes by (rule 2), and that none outlasts its home (rule 8).
import json
import server/scenarios { Reply, stored_rows, wait }
import ../main { with_server }
import ./steps {
  add_home, approved_home, failed, inspect, passed, restart, staff, status_of, tree_of,
}

with scenarios

fn counts(recorded: Reply) -> Bool {
  expect recorded.status() == 201
  json.decode<Bool>(recorded.json_at("counts"))
}

// There are few values, so that ties and exact repeats are common.
type Day = Int where 1 <= it <= 3

data Visit { is_to_first_home: Bool, has_passed: Bool, day: Day? }

test "a home is approved from its inspection until that lapses" {
  with_server(() => {
    home = add_home(`{"name":"Okafor"}`)
    expect status_of(home) == "not_inspected"
    expect inspect(home, passed(lapses_at: "2027-03-01T11:00:00Z")).status() == 201
    wait(1h)
    expect status_of(home) == "approved"
    wait(1h)
    expect status_of(home) == "lapsed"
  })
}

test "the latest inspection counts, in whatever order they're entered" {
  with_server(() => {
    home = add_home(`{"name":"Okafor"}`)
    _ = inspect(home, failed, "2027-02-01T10:00:00Z")
    _ = inspect(home, passed(), "2027-01-01T10:00:00Z")
    expect status_of(home) == "failed_inspection"
    _ = inspect(home, passed(places: 3), "2027-02-01T10:00:00Z")  // a correction
    expect status_of(home) == "approved"

    history = staff().get("/homes/{home}/inspections")
    expect history.int_at("items.size") == 3 and history.int_at("items.0.outcome.places") == 3
    expect history.text_at("items.2.recorded_by") == "ann"
    _ = staff().delete("/homes/{home}")
    expect stored_rows("inspections").is_empty()
  })
}

test "of inspections with the same time, the last one entered counts, even after a restart" {
  with_server(() => {
    (home, other) = (add_home(`{"name":"Okafor"}`), add_home(`{"name":"Lindqvist"}`))
    _ = inspect(other, failed, "2027-02-20T10:00:00Z")
    for places in [3, 1, 5, 2, 4] {
      recorded = inspect(home, passed(places), "2027-02-01T10:00:00Z")
      expect recorded.int_at("approval.places_left") == places
      expect staff().get("/homes/{home}/inspections").int_at("items.0.outcome.places") == places
      if places == 5 { restart() }
    }

    _ = staff().delete("/homes/{home}")
    expect staff().get("/homes/{other}/inspections").int_at("items.size") == 1
  })
}

test "staff are told that a failure doesn't count, and can enter it again so that it does" {
  with_server(() => {
    (home, other) = (add_home(`{"name":"Okafor"}`), add_home(`{"name":"Lindqvist"}`))
    expect counts(inspect(home, passed()))
    expect not counts(inspect(home, failed, "{Clock.now() - 3h}")) and status_of(home) == "approved"
    expect counts(inspect(home, failed)) and status_of(home) == "failed_inspection"

    for outcome in [passed(), failed] {
      expect counts(inspect(other, outcome, "2027-02-01T10:00:00Z"))
    }
  })
}

test "each inspection's reply says whether the home now goes by it" (visits: List<Visit>) {
  with_server(() => {
    homes = List.filled_by(2, _ => add_home(`{"name":"Okafor"}`))
    var latest_days = [0; 2]
    for visit in visits {
      at = Int(visit.is_to_first_home)
      status_before = status_of(homes[at])
      time = visit.day.map(day => "2027-02-0{day}T10:00:00Z")
      recorded = inspect(homes[at], if visit.has_passed { passed() } else { copy failed }, time)

      // One without a time is dated now, which is after all of those days.
      day: Int = visit.day else 4
      expect counts(recorded) == (day >= latest_days[at])
      latest_days[at] = max(latest_days[at], day)
      its_status = if visit.has_passed { "approved" } else { "failed_inspection" }
      expect status_of(homes[at]) == if counts(recorded) { its_status } else { status_before }

      // The rest of the reply is the home as it's shown elsewhere.
      shown = staff().get("/homes/{homes[at]}").body
      expect recorded.body == shown.trim_suffix("}") + `,"counts":` + "{counts(recorded)}}"
    }
  })
}

test "an inspection with impossible times is refused" {
  with_server(() => {
    home = add_home(`{"name":"Okafor"}`)
    expect inspect(home, passed(), "2028-01-01T10:00:00Z").text_at("error") == "in_the_future"
    expect inspect(home, passed(lapses_at: "2027-01-01T00:00:00Z")).text_at("error")
      == "lapses_too_soon"
    expect inspect("nowhere", passed()).status() == 404
    expect status_of(home) == "not_inspected"
  })
}

test "an inspection may have 1 to 50 places, and notes of 4,000 characters" {
  with_server(() => {
    a = approved_home(places: 4)
    for places in [0, 51] { expect inspect(a, passed(places)).status() == 400 }
    for (length, status) in [(4_001, 400), (4_000, 201)] {
      report = json.object().put("outcome", tree_of(failed)).put("notes", "é".repeat(length))
      expect staff().post("/homes/{a}/inspections", report.finish()).status() == status
    }

    history = staff().get("/homes/{a}/inspections")
    expect history.int_at("items.size") == 2
    expect history.text_at("items.0.notes") == "é".repeat(4_000)
  })
}
