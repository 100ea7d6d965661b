// Builds a chain backward from the newcomer's placement.
//
// Taking an animal out of a home never makes it harder to enter, so a shortest chain only takes
// animals out of homes that a later step enters. With at most three moves, it also moves nobody
// twice.
import ../chains { max_moves }
import ./bounds { Bounds, enough_open_homes }
import ./look_alikes { LookAlikes }
import ./summary { Step, Summary, is_moved, newcomer }

// The newcomer's placement is a step, but isn't a move.
const max_steps = max_moves + 1

pub data Builder { summary: read Summary, bounds: read Bounds, look_alikes: read LookAlikes }

// Returns a chain with no more moves than the bounds allow. Its last step comes first.
pub fn Builder.find_chain(self) -> List<Step>? {
  for to in 0..@summary.homes.size {
    if @look_alikes.is_redundant[to] { continue }
    var chain: List<Step> = [Step { party: newcomer, to }]
    if @complete(edit chain, @bounds.moves()) { return chain }
  }

  none
}

// Adds at most `moves` earlier steps to a chain, whose last step comes first, so that every step is
// allowed. If it can't, it returns false and leaves the chain as it was.
fn Builder.complete(self, edit chain: List<Step>, moves: Int) -> Bool {
  needed = @moves_needed(chain, moves) else return false
  if needed == 0 { return true }
  entered = chain.filter_map(step => step.to)
  for index, home in entered {
    if entered[..index].has(home) { continue }
    for party in @summary.homes[home].fosters {
      if not @bounds.may_leave(party, moves) or is_moved(party, chain) { continue }
      if @look_alikes.twins[party] is some(twin) and not is_moved(twin, chain) { continue }
      chain.push(Step { party, to: none })

      // allow(may-not-terminate): `moves` goes down each time, and no step is added once it's 0
      if @choose_home(edit chain, entered, moves - 1) { return true }
      _ = chain.pop()
    }
  }

  false
}

// Like `complete`, but first chooses where the earliest step goes.
fn Builder.choose_home(self, edit chain: List<Step>, entered: [Size], moves: Int) -> Bool {
  if not @summary.reasons_to_leave.is_empty()
      and @summary.reasons_to_leave.all(other => is_moved(other, chain)) {
    return false
  }

  open_homes = @bounds.open_homes[chain[chain.size - 1].party]
  for to in open_homes {
    if @try_home(edit chain, to, moves) { return true }
  }

  // Any other home has to be opened by an earlier move.
  if moves == 0 or open_homes.size == enough_open_homes { return false }
  chain[chain.size - 1].to = none
  needed = @moves_needed(chain, moves) else return false
  for to in entered {
    if @try_home(edit chain, to, moves) { return true }
  }

  // For a home that the chain doesn't enter yet, that has to be a move that it can spare.
  if needed == moves { return false }
  for to in 0..@summary.homes.size {
    if not @look_alikes.is_redundant[to] and @try_home(edit chain, to, moves) { return true }
  }

  false
}

fn Builder.try_home(self, edit chain: List<Step>, to: Size, moves: Int) -> Bool {
  earliest = chain.size - 1
  chain[earliest].to = to

  // Where places are scarce, most tries fail by taking one that a later step needs. Looking at
  // those steps first saves going through the animals of every other home in the chain.
  for index, later in chain[..earliest] {
    if later.to == to
        and @bounds.departures_needed(later.party, to, chain[index + 1..], moves) is none {
      return false
    }
  }

  @complete(edit chain, moves)
}

// Returns a lower bound on how many moves have to come before the chain, which is 0 only if all its
// steps are allowed as they are. Returns none if `moves` can't be enough.
fn Builder.moves_needed(self, chain: [Step], moves: Int) -> Int? {
  var total = 0, by_home = [0; max_steps]
  for index, step in reverse chain {
    to = step.to else continue
    needed = try @bounds.departures_needed(step.party, to, chain[index + 1..], moves)

    // One departure helps every step into the same home, so those share a slot.
    slot = chain.find_where(other => other.to == step.to) else panic("this step is one")
    total += max(needed - by_home[slot], 0)
    by_home[slot] = max(by_home[slot], needed)
    if total > moves { return none }
  }

  total
}
