// How staff are told that a bond or a move is refused, and of the obstacles to one. A join can get
// either kind of 409, and their bodies differ.
import error
import format { Flat }
import json { Json }
import server/http { Response }
import ./bonds
import ./fit { Obstacle, PartyObstacle }
import ./placements

// Its body has just the `error` and `message` of the server's other errors.
pub fn of_bond(refusal: bonds.Refusal) -> error.Error {
  match refusal {
    :not_there => error.conflict("The animal isn't where the join says.", code: "not_there")
    :no_such_animal => error.conflict("There's no such animal.", code: "no_such_animal")
    :already_bonded => error.conflict("An animal is already in a bond.", code: "already_bonded")
    :not_together => error.conflict("The animals aren't all in one place.", code: "not_together")
    :bond_full => error.conflict("The bond can't have any more members.", code: "bond_full")
  }
}

// A refused move has the details too. It has a `step` only if it's part of a plan.
data RefusalView is Json { error: Text, message: Text, step: Int?, obstacles: List<ObstacleView> }

pub fn of_move(refusal: placements.Refusal, step: Int? = none) -> Response {
  (code, message) = match refusal {
    :no_such_animal => ("no_such_animal", "There's no such animal.")
    :no_such_home => ("no_such_home", "There's no such home.")
    :already_there => ("already_there", "The animal already lives in that home.")
    :not_there => ("not_there", "The animal isn't where the plan says.")
    :bond_changed => ("bond_changed", "The animal's bond isn't as the plan says.")
    :settling_in => ("settling_in", "The animal is settling in.")
    :does_not_fit(_) => ("does_not_fit", "The animal doesn't fit in that home.")
  }

  obstacles: List<ObstacleView> = if refusal is :does_not_fit(found) { views_of(found) } else { [] }
  http.json(409, json.encode(RefusalView { error: code, message, step, obstacles }))
}

pub data ObstacleView is Json { obstacle: Flat<Obstacle>, animal_id: Text? }

pub fn views_of(obstacles: [PartyObstacle]) -> List<ObstacleView> {
  obstacles.map(one => ObstacleView { obstacle: Flat(one.obstacle), animal_id: one.animal_id })
}
