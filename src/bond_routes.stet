// The routes for bonds.
import error
import json { Json }
import server/http { Created, Request, Response, SignedIn }
import server/verbs { Verbs }
import ./animals { Bond, MemberIds }
import ./bonds
import ./origins { Origin }
import ./paging { Page, PageQuery }
import ./placements
import ./refusals
import ./state { database }

pub fn add_routes(edit router: http.Router<Text>) {
  router.read("GET /bonds", list)
  router.read("GET /bonds/:id", show)
  router.write("POST /bonds", add)
  router.write("DELETE /bonds/:id", remove)
  router.write("POST /animals/:id/join", join)
}

data BondView is Json { id: Text, animal_ids: List<Text> }

fn view_of(id: Str, bond: Bond) -> BondView { BondView { id, animal_ids: bond.animal_ids } }

fn list(_: SignedIn<Text>, request: Request, query: PageQuery) -> Page<BondView> {
  database.read(request, state => {
    Page.of(state.bonds.all().page(query.from, query.limit, (id, bond) => some(view_of(id, bond))))
  })
}

fn show(_: SignedIn<Text>, request: Request, id: Str) -> BondView {
  database.read(request, state => view_of(id, error.found(state.bonds.get(id))))
}

data NewBond is Json { animal_ids: MemberIds }

fn add(staff: SignedIn<Text>, request: Request, new: NewBond) -> Response {
  bond = Bond { animal_ids: new.animal_ids }
  database.write(request, staff, (state, tx) => {
    id = tx.new_id()
    bonds.form(edit state, id, bond) catch refusal { fail refusals.of_bond(refusal) }
    Created(view_of(id, bond)).respond()
  })
}

data Joining { companion_id: Text, from: Origin? = none }

// As in a plan, a null is refused, since it might be meant as the shelter.
Joining is Json { null_is_none = false }

fn join(staff: SignedIn<Text>, request: Request, id: Str, joining: Joining) -> Response {
  database.write(request, staff, (state, tx) => {
    if not state.animals.has(id) { fail error.not_found() }
    if joining.companion_id == id { fail error.bad_request("An animal can't join itself.") }
    bond_id = bonds.join(
      edit state,
      id,
      joining.from,
      joining.companion_id,
      tx.new_id(),
      tx.now,
    ) catch e {
      match e {
        bonds.Refusal(refusal) => fail refusals.of_bond(refusal)
        placements.Refusal(refusal) => return refusals.of_move(refusal)
      }
    }

    http.json_of(200, view_of(bond_id, state.bonds.get(bond_id) else panic("it was just saved")))
  })
}

fn remove(staff: SignedIn<Text>, request: Request, id: Str) -> Response {
  database.write(request, staff, (state, _) => {
    if not state.bonds.has(id) { fail error.not_found() }
    bonds.end(edit state, id)
    http.empty(204)
  })
}
