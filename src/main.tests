// These tests run the real server on a simulated network, disk and clock, which starts on
// 2027-03-01 just after 09:00 UTC.
import server/scenarios { TestClient, anonymous, as_user, kill, start, stored_rows }

with scenarios

fn with_server(scene: fn()) {
  tokens = "STAFF_TOKENS=ann:[REDACTED]ann,bob:[REDACTED]bob"
  scenarios.run(main, settings: [tokens], scene)
}

fn staff(name: Str = "ann") -> TestClient {
  as_user(name).with_header("authorization", "Bearer [REDACTED]{name}")
}

test "staff can add a home, and it survives a crash" {
  with_server(() => {
    household = `{"name":"Okafor","children":[{"born":"2020-05-01"}]}`
    expect anonymous().post("/homes", household).status() == 401
    expect staff().post("/homes", household).text_at("household.name") == "Okafor"
    kill()
    start([])
    expect stored_rows("homes").size == 1
  })
}

test "a household that makes no sense is refused" {
  with_server(() => {
    household = each(
      `{"name":" "}`,
      `{"name":"Okafor","separate_rooms":-1}`,
      `{"name":"Okafor","children":[{"born":"2020-02-30"}]}`,
      `{"name":"Okafor","kids":[]}`,
    )
    expect staff().post("/homes", household).status() == 400
  })
}
