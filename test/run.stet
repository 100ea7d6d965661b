// Runs the built server, for what a simulation can't show: real sockets, files and sizes.
//
// It starts in an empty folder, with the program's path in PROGRAM, a free port in PORT, and its
// address in URL.
import exec
import json { Json }
import settings
import web

const token: Literal = "a-long-token-for-this-script"

const home_count = 300

data Saved is Json { id: Text }
data Placed is Json { home_id: Text? }
data Proposal is Json { finding: Text, plan: json.RawJson }

// Starts the server, and waits until it says that it's ready.
fn start() -> exec.Child {
  program = settings.program("PROGRAM") else panic("PROGRAM isn't set")
  options = exec.Start {
    output: :pipe,
    error: :inherit,
    settings: [exec.EnvVar { name: "STAFF_TOKENS", value: "ann:{token}" }],
    overrides: exec.any_environment(),
  }

  :started(server) = exec.start(program, options) else panic("the server didn't start")
  if Exec.stream(server, :output)?.next() is none { panic("the server didn't start") }
  server
}

fn list_of(count: Size, item: Str) -> Text { "[" + List.filled(count, item).join(",") + "]" }

// Has every list and text as long as it may be.
fn largest_profile(species: Str) -> Text {
  `{"name":"`
    + "🐈".repeat(100)
    + `","species":"`
    + species
    + `","size":"medium","needs":`
    + list_of(20, `"bottle_feeding"`)
    + `,"restrictions":{"not_with":`
    + list_of(30, `{"species":"reptile","sizes":["small","medium","large"]}`)
    + "}}"
}

fn add_home(
  api: web.Client,
  places: Int,
  accepts: Str,
  household: Str = `{"name":"Okafor"}`,
) -> Text {
  id = api.post_json<Saved>("/homes", household).id
  outcome = json.object()
    .put("result", "passed")
    .put("lapses_at", "2999-01-01T00:00:00Z")
    .put("places", places)
    .put("accepts", json.decode<json.Tree>(accepts))
    .put("needs", ["bottle_feeding"])
  _ = api.post_json<Saved>(
    "/homes/{id}/inspections",
    json.object().object("outcome", outcome).finish(),
  )
  id
}

fn add_fosters(api: web.Client, home_id: Str, count: Int, profile: Str) {
  for _ in 0..count {
    id = api.post_json<Saved>("/animals", profile).id
    _ = api.post("/animals/{id}/placement", :json(json.object().put("home_id", home_id).finish()))
  }
}

fn add_largest_home(api: web.Client) -> Text {
  household = `{"name":"Okafor","separate_rooms":100,"pets":`
    + list_of(50, largest_profile("rabbit"))
    + `,"children":`
    + list_of(50, `{"born":"2020-01-01"}`)
    + "}"
  add_home(api, 50, list_of(30, `{"species":"cat"}`), household)
}

fn fill_largest_home(api: web.Client) {
  id = add_largest_home(api)
  add_fosters(api, id, 50, largest_profile("cat"))
  etag = api.get("/homes/{id}").header("etag") else panic("a home has no ETag")
  pets: Text = `{"pets":` + list_of(50, largest_profile("ferret")) + "}"
  patch = web.Request { method: "PATCH", headers: [("if-match", etag)], body: :json(pets) }
  if api.send("/homes/{id}", patch).status() != 200 { panic("a fresh ETag was refused") }
  if api.send("/homes/{id}", patch).status() != 412 { panic("an old ETag wasn't refused") }
}

// Fills the last places of such a home with the largest bond, one join at a time.
fn join_in_largest_home(api: web.Client) {
  home_id = add_largest_home(api)
  add_fosters(api, home_id, 38, largest_profile("cat"))
  ids = List.filled_by(12, _ => api.post_json<Saved>("/animals", largest_profile("cat")).id)
  _ = api.post("/animals/{ids[0]}/placement", :json(json.object().put("home_id", home_id).finish()))
  for id in ids[1..] {
    _ = api.post_json<Saved>(
      "/animals/{id}/join",
      json.object().put("companion_id", ids[0]).finish(),
    )
    if api.get_json<Placed>("/animals/{id}").home_id != home_id { panic("a join moved nobody") }
  }
}

// Places the largest bond, and then moves it to make room for another.
fn move_largest_bonds(api: web.Client) {
  _ = add_home(api, 12, `[{"species":"bird"},{"species":"ferret"}]`)
  for (species, finding) in [("bird", "fits_now"), ("ferret", "fits_after_moves")] {
    ids = List.filled_by(12, _ => api.post_json<Saved>("/animals", largest_profile(species)).id)
    _ = api.post_json<Saved>("/bonds", json.object().put("animal_ids", ids).finish())
    _ = api.get("/animals/{ids[5]}/homes?limit=200")
    proposal = api.get_json<Proposal>("/animals/{ids[5]}/plan")
    if proposal.finding != finding { panic("a bond got the wrong finding") }
    _ = api.post("/animals/{ids[5]}/placement", :json(json.encode(proposal.plan)))
    if ids.any(id => api.get_json<Placed>("/animals/{id}").home_id is none) {
      panic("a member was left behind")
    }

    _ = add_home(api, 12, `[{"species":"bird"}]`)
  }
}

// A pair needs two places, and the largest homes have only one between them until the second round.
fn search_nearly_full_homes(api: web.Client) {
  (rodents, rodent) = (`[{"species":"rodent"}]`, `{"name":"Pip","species":"rodent","size":"small"}`)
  for _ in 0..40 { add_fosters(api, add_home(api, 50, rodents), 50, rodent) }
  ids = List.filled_by(2, _ => api.post_json<Saved>("/animals", rodent).id)
  _ = api.post_json<Saved>("/bonds", json.object().put("animal_ids", ids).finish())
  for finding in ["no_chain", "fits_after_moves"] {
    _ = add_home(api, 1, rodents)
    began = Clock.monotonic()
    if api.get_json<Proposal>("/animals/{ids[0]}/plan").finding != finding {
      panic("a pair got the wrong finding")
    }

    if Clock.monotonic() - began > 10s { panic("a pair's search took too long") }
  }
}

fn main() {
  url = settings.url("URL") else panic("URL isn't set")
  api = web.Client { site: web.site(url), auth: web.bearer_from_secret(token, url), timeout: 30s }
  var server = start()
  fill_largest_home(api)
  join_in_largest_home(api)

  // This is a hard case for the search. The dog needs two cats to move, and each of
  // them can, but they both need the only free place.
  for _ in 0..home_count {
    home_id = add_home(api, 2, `[{"species":"cat"},{"species":"dog"}]`)
    add_fosters(api, home_id, 2, `{"name":"Miso","species":"cat","size":"small"}`)
  }

  _ = add_home(api, 1, `[{"species":"cat"}]`)
  loner = `{"name":"Rex","species":"dog","size":"large","restrictions":{"only_animal":true}}`
  dog = api.post_json<Saved>("/animals", loner).id
  if api.get_json<Proposal>("/animals/{dog}/plan").finding != "no_chain" {
    panic("there's no chain yet")
  }

  _ = add_home(api, 1, `[{"species":"cat"}]`)
  proposal = api.get_json<Proposal>("/animals/{dog}/plan")
  if proposal.finding != "fits_after_moves" { panic("a second free place makes a chain") }
  _ = api.post("/animals/{dog}/placement", :json(json.encode(proposal.plan)))

  move_largest_bonds(api)
  search_nearly_full_homes(api)

  // The placement is really on the disk.
  _ = exec.stop(server, :kill, 0s)
  server = start()
  if api.get_json<Placed>("/animals/{dog}").home_id is none { panic("the placement is lost") }
  for list in ["homes", "animals", "bonds", "concerns"] { _ = api.get("/{list}?limit=200") }
  if exec.stop(server, :term, 10s) is not :exited(0) { panic("the server didn't stop cleanly") }
}
