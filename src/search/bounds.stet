// What could happen within some number of moves. A bound may allow what turns out to be impossible,
// but never rules out what's possible.
import ../chains { max_moves }
import ./summary { Step, Summary, Usage, get_along, is_moved }
import ./supplies { Supplies }

// The other steps of a chain enter at most `max_moves` homes. So a party with one more open home
// than that can always go where it's in nobody's way, and no other home needs trying.
pub const enough_open_homes = max_moves + 1

// Every field is ready for chains of up to `moves()` moves.
pub type Bounds {
  summary: read Summary,

  // By party, how many other moves have to come before it might have anywhere to go. It's
  // `max_moves` for one that can't leave in these chains. 0 and 1 have to be exact, or the search's
  // work grows with the cube of the shelter's size.
  waits_for: List<Int>,

  // By party, homes that it can be moved to before anyone else is, up to `enough_open_homes`.
  pub readonly open_homes: List<List<Size>>,

  // By the number of moves made, from 0.
  supplies: List<Supplies>,
}

// These allow no moves yet.
pub fn Bounds.new(summary: Summary) -> Bounds {
  Bounds {
    summary,
    waits_for: List.filled(summary.parties.size, max_moves),
    open_homes: List.filled(summary.parties.size, List<Size>()),
    supplies: [Supplies.at_start(summary)],
  }
}

pub fn Bounds.moves(self) -> Int { @supplies.size - 1 }

// Whether the party might be the last to leave in this many moves.
pub fn Bounds.may_leave(self, party: Size, moves: Int) -> Bool { @waits_for[party] < moves }

// Returns false if that's no use, because every party has to wait for another and none can go
// first.
pub fn Bounds.allow_another_move(edit self) -> Bool {
  earlier = @moves()
  if earlier == 0 { @find_open_homes() } else { @find_who_can_follow(earlier) }
  if not @waits_for.has(0) { return false }

  after = @supplies[earlier].after_another_move(
    @supplies[0],
    @summary,
    may_leave: party => @may_leave(party, earlier + 1),
    may_enter: (party, to) => @may_enter(party, to, earlier),
  )
  @supplies.push(after)
  true
}

// Marks the parties that can go first, and notes where.
fn Bounds.find_open_homes(edit self) {
  for party in 0..@summary.parties.size {
    if not @summary.is_movable(party) { continue }
    for to in 0..@summary.homes.size {
      if not @may_enter(party, to, 0) { continue }
      @waits_for[party] = 0
      @open_homes[party].push(to)
      if @open_homes[party].size == enough_open_homes { break }
    }
  }
}

// Marks the parties that might have somewhere to go after this many other moves.
fn Bounds.find_who_can_follow(edit self, moves: Int) {
  for party in 0..@summary.parties.size {
    if not @summary.is_movable(party) or @may_leave(party, moves) { continue }
    for to in 0..@summary.homes.size {
      if not @may_enter(party, to, moves) { continue }
      @waits_for[party] = moves
      break
    }
  }
}

// Whether the party might fit in this home after this many other moves.
inline fn Bounds.may_enter(self, party: Size, to: Size, moves: Int) -> Bool {
  @departures_needed(party, to, [], moves) is not none
}

// Returns a lower bound on how many more parties have to leave a home before this one can enter it,
// once the `earlier` steps are done. 0 and 1 are exact. Returns none if `moves` more moves can't be
// enough. The search spends most of its time here, and is up to 8% slower unless this is inline.
pub inline fn Bounds.departures_needed(
  self,
  party: Size,
  to: Size,
  earlier: [Step],
  moves: Int,
) -> Int? {
  (mover, home, moves_before) = (@summary.parties[party], @summary.homes[to], earlier.size + moves)
  if @supplies[moves_before].places[to].most < mover.profiles.size { return none }
  if mover.needs_room and @supplies[moves_before].rooms[to].most == 0 { return none }
  if mover.home == to or not mover.profiles.all(profile => home.when_empty.admits(profile)) {
    return none
  }

  // Those that clash with it have to go. Of the rest, some may have to go to make room.
  var clashing = 0, staying = Usage {}, optional = Usage {}
  for foster in home.fosters {
    if is_moved(foster, earlier) { continue }
    other = @summary.parties[foster]
    can_leave = @may_leave(foster, moves)
    if not get_along(mover, other) {
      if not can_leave { return none }
      clashing += 1
    } else if can_leave {
      optional.add(other)
    } else {
      staying.add(other)
    }
  }

  for step in earlier {
    if step.to != to { continue }
    if not get_along(mover, @summary.parties[step.party]) { return none }
    staying.add(@summary.parties[step.party])
  }

  places = home.when_empty.places_left - staying.places - mover.profiles.size
  rooms = home.when_empty.separate_rooms_left - staying.rooms - Int(mover.needs_room)
  if places < 0 or (mover.needs_room and rooms < 0) { return none }

  // At best, each party that leaves is as large as the largest that would do.
  for_room = if mover.needs_room { max(optional.rooms - rooms, 0) } else { 0 }
  places_short = optional.places - places - for_room * optional.largest_with_room
  for_places = if places_short > 0 { places_short.ceil_div(optional.largest) } else { 0 }
  needed = clashing + for_room + for_places
  if needed <= moves { needed } else { none }
}
