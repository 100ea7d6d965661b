// Searches for the shortest chain of moves that opens a place for a newcomer.
//
// It builds a chain backward from the newcomer's placement, and tries shorter chains first. Taking
// an animal out of a home never makes it harder to enter, so a shortest chain only takes animals
// out of homes that a later step enters. With at most three moves, it also moves nobody twice.
import ./animals { Profile }
import ./approvals { Approval }
import ./chains { Move, Origin, Plan, max_moves }
import ./fit
import ./state { State }

// Returns none if no chain opens a place. A plan has no moves if the animal fits somewhere already.
pub fn shortest_plan(state: State, newcomer_id: Str, now: Moment) -> Plan? {
  require state.animals.has(newcomer_id)

  claim if result is some(plan) {
    chains.may_carry_out(state.shelter(), newcomer_id, plan, now)
  }

  // However late the plan is sent, it takes no animal from anywhere but where it is now.
  claim if result is some(plan) { chains.is_tied_to(state.shelter(), newcomer_id, plan) }

  if state.must_stay(newcomer_id, now) { return none }
  var search = Search(state, newcomer_id, now)
  plan = try search.run()
  if not chains.is_allowed(state, newcomer_id, plan, now) { panic("the search broke a rule") }
  proof chains.from_ties_plan(state.shelter(), newcomer_id, plan, now)
  plan
}

// Animals and homes are known here by their positions in the Search's lists.
type Member {
  id: Text,
  profile: Profile,
  home: Size?,
  is_movable: Bool,

  // At least this many other moves have to come before it has anywhere to go. 0 and 1 have to be
  // exact, or the search's work grows with the cube of the shelter's size.
  waits_for: Int = max_moves,

  // Homes that it fits in before anything moves, up to `enough_open_homes`.
  open_homes: List<Size> = [],
}

// `when_empty` is the approval that the home would have with none of its fostered animals.
type Site { id: Text, when_empty: Approval, fosters: List<Size> }

// `to` is none while the search hasn't chosen where the animal goes.
type Step { animal: Size, to: Size? }

// The other steps of a chain enter at most `max_moves` homes. So an animal with one more open home
// than that can always go where it's in nobody's way, and no other home needs trying.
const enough_open_homes = max_moves + 1

const newcomer = 0

type Search {
  from: Origin,
  members: List<Member>,
  sites: List<Site>,

  // A settling newcomer can only leave while its home is unsafe. If that's just because of other
  // fostered animals, these are they, and a chain can't move them all.
  reasons_to_leave: List<Size> = [],
}

fn Search.new(state: State, newcomer_id: Str, now: Moment) -> Search {
  subject = state.animals.get(newcomer_id) else panic("the caller has found it")
  var members: List<Member> = [
    Member { id: newcomer_id, profile: subject.profile, home: none, is_movable: false },
  ]
  var sites = List<Site>(), reasons_to_leave = List<Size>()
  for (home_id, home) in state.homes.all().to_list() {
    var fosters = List<Size>()
    for (id, animal) in state.placed_in(home_id) {
      if id == newcomer_id {
        members[newcomer].home = sites.size
        fosters.push(newcomer)
      } else {
        fosters.push(members.size)
        members.push(Member {
          id,
          profile: animal.profile,
          home: sites.size,
          is_movable: not animal.is_settling_in,
        })
      }
    }

    if subject.is_settling_in
        and subject.lives_in(home_id)
        and fit.is_safe(home, [], subject.profile, now, party_size: 1) {
      reasons_to_leave = fosters.filter(
        other => other != newcomer and not get_along(subject.profile, members[other].profile)
      )
    }

    sites.push(Site { id: home_id, when_empty: approvals.derive(home, [], now), fosters })
  }

  // No chain can move the only reason, so nobody's `waits_for` may count on it.
  if reasons_to_leave is [only] { members[only].is_movable = false }
  Search { from: Origin.of(subject), members, sites, reasons_to_leave }
}

fn get_along(a: Profile, b: Profile) -> Bool { a.tolerates(b.kind()) and b.tolerates(a.kind()) }

fn Search.run(edit self) -> Plan? {
  claim if result is some(plan) { plan.from is not none }

  for moves in 0..=max_moves {
    // If this finds nobody, every animal still has to wait for another, so none can go first.
    if moves == 1 and not @find_open_homes() { return none }
    if moves > 1 { @find_who_can_follow(moves - 1) }
    for to in 0..@sites.size {
      var chain: List<Step> = [Step { animal: newcomer, to }]
      if @complete(edit chain, moves) { return @plan_of(chain) }
    }
  }

  none
}

// Returns whether any animal has one.
fn Search.find_open_homes(edit self) -> Bool {
  for animal in 0..@members.size {
    if not @members[animal].is_movable { continue }
    for to in 0..@sites.size {
      if @departures_needed(animal, to, [], 0) is none { continue }
      @members[animal].waits_for = 0
      @members[animal].open_homes.push(to)
      if @members[animal].open_homes.size == enough_open_homes { break }
    }
  }

  @members.any(member => member.waits_for == 0)
}

// Marks the animals that might have somewhere to go after this many other moves.
fn Search.find_who_can_follow(edit self, moves: Int) {
  for animal in 0..@members.size {
    if not @members[animal].is_movable or @members[animal].waits_for < moves { continue }
    for to in 0..@sites.size {
      if @departures_needed(animal, to, [], moves) is none { continue }
      @members[animal].waits_for = moves
      break
    }
  }
}

// Adds at most `moves` earlier steps to a chain, whose last step comes first, so that every step is
// allowed. If it can't, it returns false and leaves the chain as it was.
fn Search.complete(self, edit chain: List<Step>, moves: Int) -> Bool {
  needed = @moves_needed(chain, moves) else return false
  if needed == 0 { return true }
  entered = chain.filter_map(step => step.to)
  for index, home in entered {
    if entered[..index].has(home) { continue }
    for animal in @sites[home].fosters {
      if @members[animal].waits_for >= moves or is_moved(animal, chain) { continue }
      chain.push(Step { animal, to: none })

      // allow(may-not-terminate): `moves` goes down each time, and no step is added once it's 0
      if @choose_home(edit chain, entered, moves - 1) { return true }
      _ = chain.pop()
    }
  }

  false
}

// Like `complete`, but first chooses where the earliest step goes.
fn Search.choose_home(self, edit chain: List<Step>, entered: [Size], moves: Int) -> Bool {
  if not @reasons_to_leave.is_empty() and @reasons_to_leave.all(other => is_moved(other, chain)) {
    return false
  }

  open_homes = @members[chain[chain.size - 1].animal].open_homes
  for to in open_homes {
    if @try_home(edit chain, to, moves) { return true }
  }

  // Any other home has to be opened by an earlier move.
  if moves == 0 or open_homes.size == enough_open_homes { return false }
  chain[chain.size - 1].to = none
  needed = @moves_needed(chain, moves) else return false
  for to in entered {
    if @try_home(edit chain, to, moves) { return true }
  }

  // For a home that the chain doesn't enter yet, that has to be a move that it can spare.
  if needed == moves { return false }
  for to in 0..@sites.size {
    if @try_home(edit chain, to, moves) { return true }
  }

  false
}

fn Search.try_home(self, edit chain: List<Step>, to: Size, moves: Int) -> Bool {
  earliest = chain.size - 1
  chain[earliest].to = to

  // Where places are scarce, most tries fail by taking one that a later step needs. Looking at
  // those steps first saves going through the animals of every other home in the chain.
  for index, later in chain[..earliest] {
    if later.to == to and @departures_needed(later.animal, to, chain[index + 1..], moves) is none {
      return false
    }
  }

  @complete(edit chain, moves)
}

fn is_moved(animal: Size, steps: [Step]) -> Bool { steps.any(step => step.animal == animal) }

// Returns a lower bound on how many moves have to come before the chain, which is 0 only if all its
// steps are allowed as they are. Returns none if `moves` can't be enough.
fn Search.moves_needed(self, chain: [Step], moves: Int) -> Int? {
  var total = 0, by_home = [0; max_moves + 1]
  for index, step in reverse chain {
    to = step.to else continue
    needed = try @departures_needed(step.animal, to, chain[index + 1..], moves)

    // One departure helps every step into the same home, so those share a slot.
    slot = chain.find_where(other => other.to == step.to) else panic("this step is one")
    total += max(needed - by_home[slot], 0)
    by_home[slot] = max(by_home[slot], needed)
    if total > moves { return none }
  }

  total
}

// Returns how many more animals have to leave a home before this one can enter it, once the
// `earlier` steps are done. Returns none if `moves` more moves can't be enough.
fn Search.departures_needed(self, animal: Size, to: Size, earlier: [Step], moves: Int) -> Int? {
  (member, site) = (@members[animal], @sites[to])
  if member.home == to or not site.when_empty.admits(member.profile) { return none }

  // Those that clash with it have to go. Of the rest, some may have to go to make room.
  var clashing = 0, staying = Usage {}, optional = Usage {}
  for foster in site.fosters {
    if is_moved(foster, earlier) { continue }
    other = @members[foster]
    can_leave = other.waits_for < moves
    if not get_along(member.profile, other.profile) {
      if not can_leave { return none }
      clashing += 1
    } else if can_leave {
      optional.add(other.profile)
    } else {
      staying.add(other.profile)
    }
  }

  for step in earlier {
    if step.to != to { continue }
    if not get_along(member.profile, @members[step.animal].profile) { return none }
    staying.add(@members[step.animal].profile)
  }

  places = site.when_empty.places_left - staying.places
  rooms = site.when_empty.separate_rooms_left - staying.rooms
  needs_room = member.profile.restrictions.separate_room
  if places < 1 or (needs_room and rooms < 1) { return none }

  for_place = optional.places + 1 - places
  for_room = if needs_room { optional.rooms + 1 - rooms } else { 0 }
  needed = clashing + max(max(for_place, for_room), 0)
  if needed <= moves { needed } else { none }
}

// What some animals take up in a home.
type Usage { places: Int = 0, rooms: Int = 0 }

fn Usage.add(edit self, animal: Profile) {
  @places += 1
  if animal.restrictions.separate_room { @rooms += 1 }
}

fn Search.plan_of(self, chain: [Step]) -> Plan {
  moves = chain[1..].reversed().map(step => {
    member = @members[step.animal]
    Move { animal_id: member.id, from: @id_of(member.home), to: @id_of(step.to) }
  })

  Plan { moves, from: @from, home_id: @id_of(chain[0].to) }
}

fn Search.id_of(self, home: Size?) -> Text {
  @sites[home else panic("a finished chain's moves go from one home to another")].id
}
