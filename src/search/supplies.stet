// Traces how many places and separate rooms each home could have free after some number of moves.
//
// A move makes no new place or room, but only passes a free one from the home that it enters to the
// home that it leaves. So the search can skip a home that can't get enough. In a nearly full
// shelter it would otherwise try every way to use one twice.
//
// A count that's too high only wastes time, but one that's too low gives a false `no_chain`.
import ../chains { max_moves }
import ./summary { Summary }

// The most places, or separate rooms, that a home could have free. `sources` are the homes that
// they could come from, each with how many it has free at the start.
pub type Supply { pub readonly most: Int, sources: List<(Size, Int)> }

fn Supply.new(take sources: List<(Size, Int)>) -> Supply {
  Supply { most: sources.sum(((_, free)) => free), sources }
}

fn Supply.at_start(home: Size, free: Int) -> Supply {
  Supply(if free > 0 { [(home, free)] } else { [] })
}

// Every home's supplies, after one number of moves.
pub data Supplies { places: List<Supply> = [], rooms: List<Supply> = [] }

pub fn Supplies.at_start(summary: Summary) -> Supplies {
  var start = Supplies {}
  for at, home in summary.homes {
    used = summary.usage_of(home.fosters)
    start.places.push(Supply.at_start(at, home.when_empty.places_left - used.places))
    start.rooms.push(Supply.at_start(at, home.when_empty.separate_rooms_left - used.rooms))
  }

  start
}

// One source may be the home itself, and each move out of it takes at most one room elsewhere.
const enough_room_sources = max_moves + 1

// Returns the supplies after one more move. `may_leave` says whether a party might make that move,
// and `may_enter` whether it might go to this home.
pub fn Supplies.after_another_move(
  self,
  start: Supplies,
  summary: Summary,
  may_leave: fn(Size) -> Bool,
  may_enter: fn(Size, Size) -> Bool,
) -> Supplies {
  // Each source has at least one place, so this many have enough for any party.
  enough_place_sources =
    summary.parties.map(party => party.ids.size).max() else panic("there's a newcomer")

  var after = Supplies {}
  for at, home in summary.homes {
    leavers = home.fosters.filter(party => may_leave(party))
    with_room = leavers.filter(party => summary.parties[party].needs_room)
    var places = traced(@places, at, leavers, may_enter, enough_place_sources)
    rooms = traced(@rooms, at, with_room, may_enter, enough_room_sources)

    (leaving, own) = (summary.usage_of(leavers), start.places[at].most)
    without_room = leaving.places - summary.usage_of(with_room).places
    rooms_elsewhere = rooms.most - start.rooms[at].most
    by_rooms =
      places_limited_by_rooms(own, without_room, leaving.largest_with_room, rooms_elsewhere)
    by_moves = places_limited_by_moves(own, Supply(@places[at].sources).most, leaving.largest)
    places.most = min(places.most, min(by_rooms, by_moves))
    after.places.push(places)
    after.rooms.push(rooms)
  }

  after
}

// Adds to a home's supply that of each home where one of its leavers might go. It stops at `enough`
// sources, which have more between them than a chain can ask for.
fn traced(
  before: [Supply],
  home: Size,
  leavers: [Size],
  may_enter: fn(Size, Size) -> Bool,
  enough: Int,
) -> Supply {
  var sources = copy before[home].sources
  for to, supply in before {
    if leavers.is_empty() or sources.size >= enough { break }
    if supply.sources.all(source => sources.has(source)) { continue }
    if leavers.any(party => may_enter(party, to)) {
      for source in supply.sources { sources.push_unique(source) }
    }
  }

  Supply(sources)
}

// A party that needs a room frees its places only if it gets one in another home. One more can
// leave by trading homes, but whoever arrives for it takes a place back.
fn places_limited_by_rooms(own: Int, without_room: Int, largest: Int, rooms_elsewhere: Int) -> Int {
  own + without_room + max((rooms_elsewhere + 1) * largest - 1, 0)
}

// A source that takes all these moves to reach leaves none to spare. So to use one, either just one
// party leaves the home, or the last to leave trades with another, which takes a place back.
fn places_limited_by_moves(own: Int, nearer: Int, largest: Int) -> Int {
  largest + max(own, nearer - 1)
}
