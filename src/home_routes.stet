// The routes for homes.
import json { Json }
import server/http { Created, Reply, Request, Response, SignedIn }
import server/verbs { Verbs }
import ./homes { Home, Household }
import ./state { database }

pub fn add_routes(edit router: http.Router<Text>) { router.write("POST /homes", add) }

data HomeView is Json { id: Text, household: Household }

fn add(staff: SignedIn<Text>, request: Request, household: Household) -> Response {
  database.write(request, staff, (state, tx) => {
    id = tx.new_id()
    state.homes.insert(id, Home { household })
    Created(HomeView { id, household }).respond()
  })
}
