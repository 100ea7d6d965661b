// Searches for the shortest chain of moves that opens a place for a newcomer.
//
// It tries shorter chains first. What it moves is a party, which is a bond or an animal that has
// none. In search/, a Summary has the shelter, and a Builder looks in that for a chain. Bounds,
// Supplies and LookAlikes only save the Builder from trying chains that it has no need to.
import ./chains { Move, Plan, max_moves }
import ./origins { Origin }
import ./search/bounds { Bounds }
import ./search/builder { Builder }
import ./search/look_alikes { LookAlikes }
import ./search/summary { Step, Summary, newcomer }
import ./state { State }

// Returns none if no chain opens a place. A plan has no moves if the animal fits somewhere already.
pub fn shortest_plan(state: State, newcomer_id: Str, now: Moment) -> Plan? {
  require state.animals.has(newcomer_id)

  claim if result is some(plan) {
    chains.may_carry_out(state.shelter(), newcomer_id, plan, now)
  }

  // However late the plan is sent, it takes no animal from anywhere but where it is now.
  claim if result is some(plan) { chains.is_tied_to(state.shelter(), newcomer_id, plan) }

  if state.must_stay(newcomer_id, now) { return none }
  summary = Summary(state, newcomer_id, now)
  chain = try shortest_chain(summary)
  from = Origin.of(state.animals.get(newcomer_id) else panic("the caller has found it"))
  plan = plan_of(chain, summary, newcomer_id, from)
  if not chains.is_allowed(state, newcomer_id, plan, now) { panic("the search broke a rule") }
  proof chains.from_ties_plan(state.shelter(), newcomer_id, plan, now)
  plan
}

// The chain's last step comes first.
fn shortest_chain(summary: Summary) -> List<Step>? {
  // Chains that aren't the longest are quick to search without looking for look-alikes.
  ignored = LookAlikes.ignored(summary)
  var bounds = Bounds(summary)
  for _ in 0..max_moves {
    if Builder { summary, bounds, look_alikes: ignored }.find_chain() is some(chain) {
      return chain
    }

    if not bounds.allow_another_move() { return none }
  }

  look_alikes = LookAlikes.find(summary)
  Builder { summary, bounds, look_alikes }.find_chain()
}

fn plan_of(chain: [Step], summary: Summary, newcomer_id: Str, from: Origin) -> Plan {
  claim result.from is not none

  moves = chain[1..].reversed().map(step => {
    mover = summary.parties[step.party]
    Move {
      animal_id: mover.ids[0],
      mates: mover.ids[1..],
      from: id_of(mover.home, summary),
      to: id_of(step.to, summary),
    }
  })

  mates = summary.parties[newcomer].ids.filter(id => id != newcomer_id)
  Plan { moves, from, mates, home_id: id_of(chain[0].to, summary) }
}

fn id_of(home: Size?, summary: Summary) -> Text {
  summary.homes[home else panic("a finished chain's moves go from one home to another")].id
}
