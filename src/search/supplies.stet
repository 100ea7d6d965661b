// Traces how many places and separate rooms each home could have free after some number of moves.
//
// A move makes no new place or room, but only passes a free one from the home that it enters to the
// home that it leaves. So the search can skip a home that can't get enough. In a nearly full
// shelter it would otherwise try every way to use one twice.
//
// A count that's too high only wastes time, but one that's too low gives a false `no_chain`.
import ../chains { max_moves }
import ./summary { Summary }

// The most places, or separate rooms, that a home could have free. `sources` are the homes that
// they could come from, each with how many it has free at the start.
pub type Supply { pub readonly most: Int, sources: List<(Size, Int)> }

fn Supply.new(take sources: List<(Size, Int)>) -> Supply {
  Supply { most: sources.sum(((_, free)) => free), sources }
}

fn Supply.at_start(home: Size, free: Int) -> Supply {
  Supply(if free > 0 { [(home, free)] } else { [] })
}

// Every home's supplies, after one number of moves.
pub data Supplies { places: List<Supply> = [], rooms: List<Supply> = [] }

pub fn Supplies.at_start(summary: Summary) -> Supplies {
  var start = Supplies {}
  for at, home in summary.homes {
    used = summary.usage_of(home.fosters)
    start.places.push(Supply.at_start(at, home.when_empty.places_left - used.places))
    start.rooms.push(Supply.at_start(at, home.when_empty.separate_rooms_left - used.rooms))
  }

  start
}

// One source may be the home itself, and each move out of it takes at most one room elsewhere.
const enough_room_sources = max_moves + 1

// Returns the supplies after one more move. `may_leave` says whether a party might make that move,
// and `may_enter` whether it might go to this home.
pub fn Supplies.after_another_move(
  self,
  start: Supplies,
  summary: Summary,
  may_leave: fn(Size) -> Bool,
  may_enter: fn(Size, Size) -> Bool,
) -> Supplies {
  // Each source has at least one place, so this many have enough for any party.
  enough_place_sources =
    summary.parties.map(party => party.ids.size).max() else panic("there's a newcomer")

  var after = Supplies {}
  for at, home in summary.homes {
    leavers = home.fosters.filter(party => may_leave(party))
    with_room = leavers.filter(party => summary.parties[party].needs_room)
    var places = traced(@places, at, leavers, may_enter, enough_place_sources)
    rooms = traced(@rooms, at, with_room, may_enter, enough_room_sources)

    (leaving, own) = (summary.usage_of(leavers), start.places[at].most)
    without_room = leaving.places - summary.usage_of(with_room).places
    rooms_elsewhere = rooms.most - start.rooms[at].most
    by_rooms =
      places_limited_by_rooms(own, without_room, leaving.largest_with_room, rooms_elsewhere)
    by_moves = places_limited_by_moves(own, Supply(@places[at].sources).most, leaving.largest)
    places.most = min(places.most, min(by_rooms, by_moves))
    after.places.push(places)
    after.rooms.push(rooms)
  }

  after
}

// Adds to a home's supply that of each home where one of its leavers might go. It stops at `enough`
// sources, which have more between them than a chain can ask for.
fn traced(
  before: [Supply],
  home: Size,
  leavers: [Size],
  may_enter: fn(Size, Size) -> Bool,
  enough: Int,
) -> Supply {
  var sources = copy before[home].sources
  for to, supply in before {
    if leavers.is_empty() or sources.size >= enough { break }
    if supply.sources.all(source => sources.has(source)) { continue }
    if leavers.any(party => may_enter(party, to)) {
      for source in supply.sources { sources.push_unique(source) }
    }
  }

  Supply(sources)
}

// ## Two more limits on a home's free places
//
// In both, `own` is the places that the home has free at the start. supplies.tests has shelters in
// which a chain frees exactly as many as each term allows.

// The reasoning below needs there to be too few moves for two trades.
claim max_moves <= 3

// In a trade, a party arrives from another home, and then one leaves for that home. The one that
// leaves frees at most `largest` places, and the one that arrives takes at least one of them back.
fn most_freed_by_trade(largest: Int) -> Int { max(largest - 1, 0) }

// Parties that need no room may all leave, which frees `without_room` places. One that does need a
// room frees at most `largest`, and can only leave if it gets a room elsewhere. Each of the
// `rooms_elsewhere` that are free serves one such party. A trade serves one more, which takes the
// room that its partner has left.
fn places_limited_by_rooms(own: Int, without_room: Int, largest: Int, rooms_elsewhere: Int) -> Int {
  own + without_room + rooms_elsewhere * largest + most_freed_by_trade(largest)
}

// `nearer` is all the places in the sources that fewer moves can reach, including the home's own.
// The home can only have more than that if the last party to leave needs every earlier move to open
// its way. It frees at most `largest` places, and there are two cases:
// - No earlier move took a party out of this home, so until then it had at most its own.
// - One did, which left it at most `nearer`. That can only have helped the last party by making way
//   for a partner to arrive, so the other two moves are a trade.
fn places_limited_by_moves(own: Int, nearer: Int, largest: Int) -> Int {
  max(own + largest, nearer + most_freed_by_trade(largest))
}
