// Searches for the shortest chain of moves that opens a place for a newcomer.
//
// It builds a chain backward from the newcomer's placement, and tries shorter chains first. Taking
// an animal out of a home never makes it harder to enter, so a shortest chain only takes animals
// out of homes that a later step enters. With at most three moves, it also moves nobody twice.
//
// What it moves is a party, which is a bond or an animal that has none.
import ./chains { Move, Plan, max_moves }
import ./origins { Origin }
import ./search/look_alikes { LookAlikes }
import ./search/summary { Summary, Usage, get_along, newcomer }
import ./search/supplies { Supplies }
import ./state { State }

// Returns none if no chain opens a place. A plan has no moves if the animal fits somewhere already.
pub fn shortest_plan(state: State, newcomer_id: Str, now: Moment) -> Plan? {
  require state.animals.has(newcomer_id)

  claim if result is some(plan) {
    chains.may_carry_out(state.shelter(), newcomer_id, plan, now)
  }

  // However late the plan is sent, it takes no animal from anywhere but where it is now.
  claim if result is some(plan) { chains.is_tied_to(state.shelter(), newcomer_id, plan) }

  if state.must_stay(newcomer_id, now) { return none }
  var search = Search(Summary(state, newcomer_id, now))
  chain = try search.run()
  from = Origin.of(state.animals.get(newcomer_id) else panic("the caller has found it"))
  plan = plan_of(chain, search.summary, newcomer_id, from)
  if not chains.is_allowed(state, newcomer_id, plan, now) { panic("the search broke a rule") }
  proof chains.from_ties_plan(state.shelter(), newcomer_id, plan, now)
  plan
}

fn plan_of(chain: [Step], summary: Summary, newcomer_id: Str, from: Origin) -> Plan {
  claim result.from is not none

  moves = chain[1..].reversed().map(step => {
    mover = summary.parties[step.party]
    Move {
      animal_id: mover.ids[0],
      mates: mover.ids[1..],
      from: id_of(mover.home, summary),
      to: id_of(step.to, summary),
    }
  })

  mates = summary.parties[newcomer].ids.filter(id => id != newcomer_id)
  Plan { moves, from, mates, home_id: id_of(chain[0].to, summary) }
}

fn id_of(home: Size?, summary: Summary) -> Text {
  summary.homes[home else panic("a finished chain's moves go from one home to another")].id
}

// `to` is none while the search hasn't chosen where the party goes.
type Step { party: Size, to: Size? }

// The other steps of a chain enter at most `max_moves` homes. So a party with one more open home
// than that can always go where it's in nobody's way, and no other home needs trying.
const enough_open_homes = max_moves + 1

type Search {
  summary: Summary,

  // For each party, at least this many other moves have to come before it has anywhere to go. 0 and
  // 1 have to be exact, or the search's work grows with the cube of the shelter's size.
  waits_for: List<Int>,

  // For each party, homes that it fits in before anything moves, up to `enough_open_homes`.
  open_homes: List<List<Size>>,

  look_alikes: LookAlikes,

  // These are by the number of moves made.
  supplies: List<Supplies>,
}

fn Search.new(take summary: Summary) -> Search {
  parties = summary.parties.size
  Search {
    waits_for: List.filled(parties, max_moves),
    open_homes: List.filled(parties, List<Size>()),
    look_alikes: LookAlikes.ignored(summary),
    supplies: [Supplies.at_start(summary)],
    summary,
  }
}

fn Search.run(edit self) -> List<Step>? {
  for moves in 0..=max_moves {
    // If this finds nobody, every party still has to wait for another, so none can go first.
    if moves == 1 and not @find_open_homes() { return none }
    if moves > 1 { @find_who_can_follow(moves - 1) }
    if moves > 0 { @trace_supplies(moves) }

    // Shorter searches are quick without this.
    if moves == max_moves { @look_alikes = LookAlikes.find(@summary) }
    for to in 0..@summary.homes.size {
      if @look_alikes.is_redundant[to] { continue }
      var chain: List<Step> = [Step { party: newcomer, to }]
      if @complete(edit chain, moves) { return chain }
    }
  }

  none
}

// Returns whether any party has one.
fn Search.find_open_homes(edit self) -> Bool {
  for party in 0..@summary.parties.size {
    if not @summary.is_movable(party) { continue }
    for to in 0..@summary.homes.size {
      if @departures_needed(party, to, [], 0) is none { continue }
      @waits_for[party] = 0
      @open_homes[party].push(to)
      if @open_homes[party].size == enough_open_homes { break }
    }
  }

  @waits_for.has(0)
}

// Marks the parties that might have somewhere to go after this many other moves.
fn Search.find_who_can_follow(edit self, moves: Int) {
  for party in 0..@summary.parties.size {
    if not @summary.is_movable(party) or @waits_for[party] < moves { continue }
    for to in 0..@summary.homes.size {
      if @departures_needed(party, to, [], moves) is none { continue }
      @waits_for[party] = moves
      break
    }
  }
}

// Works out each home's supplies after this many moves, from those after one fewer.
fn Search.trace_supplies(edit self, moves: Int) {
  after = @supplies[moves - 1].after_another_move(
    @supplies[0],
    @summary,
    may_leave: party => @waits_for[party] < moves,
    may_enter: (party, to) => @departures_needed(party, to, [], moves - 1) is not none,
  )
  @supplies.push(after)
}

// Adds at most `moves` earlier steps to a chain, whose last step comes first, so that every step is
// allowed. If it can't, it returns false and leaves the chain as it was.
fn Search.complete(self, edit chain: List<Step>, moves: Int) -> Bool {
  needed = @moves_needed(chain, moves) else return false
  if needed == 0 { return true }
  entered = chain.filter_map(step => step.to)
  for index, home in entered {
    if entered[..index].has(home) { continue }
    for party in @summary.homes[home].fosters {
      if @waits_for[party] >= moves or is_moved(party, chain) { continue }
      if @look_alikes.twins[party] is some(twin) and not is_moved(twin, chain) { continue }
      chain.push(Step { party, to: none })

      // allow(may-not-terminate): `moves` goes down each time, and no step is added once it's 0
      if @choose_home(edit chain, entered, moves - 1) { return true }
      _ = chain.pop()
    }
  }

  false
}

// Like `complete`, but first chooses where the earliest step goes.
fn Search.choose_home(self, edit chain: List<Step>, entered: [Size], moves: Int) -> Bool {
  if not @summary.reasons_to_leave.is_empty()
      and @summary.reasons_to_leave.all(other => is_moved(other, chain)) {
    return false
  }

  open_homes = @open_homes[chain[chain.size - 1].party]
  for to in open_homes {
    if @try_home(edit chain, to, moves) { return true }
  }

  // Any other home has to be opened by an earlier move.
  if moves == 0 or open_homes.size == enough_open_homes { return false }
  chain[chain.size - 1].to = none
  needed = @moves_needed(chain, moves) else return false
  for to in entered {
    if @try_home(edit chain, to, moves) { return true }
  }

  // For a home that the chain doesn't enter yet, that has to be a move that it can spare.
  if needed == moves { return false }
  for to in 0..@summary.homes.size {
    if not @look_alikes.is_redundant[to] and @try_home(edit chain, to, moves) { return true }
  }

  false
}

fn Search.try_home(self, edit chain: List<Step>, to: Size, moves: Int) -> Bool {
  earliest = chain.size - 1
  chain[earliest].to = to

  // Where places are scarce, most tries fail by taking one that a later step needs. Looking at
  // those steps first saves going through the animals of every other home in the chain.
  for index, later in chain[..earliest] {
    if later.to == to and @departures_needed(later.party, to, chain[index + 1..], moves) is none {
      return false
    }
  }

  @complete(edit chain, moves)
}

fn is_moved(party: Size, steps: [Step]) -> Bool { steps.any(step => step.party == party) }

// Returns a lower bound on how many moves have to come before the chain, which is 0 only if all its
// steps are allowed as they are. Returns none if `moves` can't be enough.
fn Search.moves_needed(self, chain: [Step], moves: Int) -> Int? {
  var total = 0, by_home = [0; max_moves + 1]
  for index, step in reverse chain {
    to = step.to else continue
    needed = try @departures_needed(step.party, to, chain[index + 1..], moves)

    // One departure helps every step into the same home, so those share a slot.
    slot = chain.find_where(other => other.to == step.to) else panic("this step is one")
    total += max(needed - by_home[slot], 0)
    by_home[slot] = max(by_home[slot], needed)
    if total > moves { return none }
  }

  total
}

// Returns a lower bound on how many more parties have to leave a home before this one can enter it,
// once the `earlier` steps are done. 0 and 1 are exact. Returns none if `moves` more moves can't be
// enough.
fn Search.departures_needed(self, party: Size, to: Size, earlier: [Step], moves: Int) -> Int? {
  (mover, site, moves_before) = (@summary.parties[party], @summary.homes[to], earlier.size + moves)
  if @supplies[moves_before].places[to].most < mover.profiles.size { return none }
  if mover.needs_room and @supplies[moves_before].rooms[to].most == 0 { return none }
  if mover.home == to or not mover.profiles.all(profile => site.when_empty.admits(profile)) {
    return none
  }

  // Those that clash with it have to go. Of the rest, some may have to go to make room.
  var clashing = 0, staying = Usage {}, optional = Usage {}
  for foster in site.fosters {
    if is_moved(foster, earlier) { continue }
    other = @summary.parties[foster]
    can_leave = @waits_for[foster] < moves
    if not get_along(mover, other) {
      if not can_leave { return none }
      clashing += 1
    } else if can_leave {
      optional.add(other)
    } else {
      staying.add(other)
    }
  }

  for step in earlier {
    if step.to != to { continue }
    if not get_along(mover, @summary.parties[step.party]) { return none }
    staying.add(@summary.parties[step.party])
  }

  places = site.when_empty.places_left - staying.places - mover.profiles.size
  rooms = site.when_empty.separate_rooms_left - staying.rooms - Int(mover.needs_room)
  if places < 0 or (mover.needs_room and rooms < 0) { return none }

  // At best, each party that leaves is as large as the largest that would do.
  for_room = if mover.needs_room { max(optional.rooms - rooms, 0) } else { 0 }
  places_short = optional.places - places - for_room * optional.largest_with_room
  for_places = if places_short > 0 { places_short.ceil_div(optional.largest) } else { 0 }
  needed = clashing + for_room + for_places
  if needed <= moves { needed } else { none }
}
