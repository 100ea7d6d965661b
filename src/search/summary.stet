// The shelter as one search sees it. It's read once, and nothing changes it afterward. Parties and
// homes are known by their positions in the Summary's lists.
import ../animals { Animal, BodySize, Kind, Profile, Species }
import ../approvals { Approval }
import ../fit
import ../state { State }

// The members of a bond, or an animal that has none.
pub data PartySummary {
  ids: List<Text> = [],  // These are in the bond's order.
  profiles: List<Profile> = [],
  home: Size? = none,

  // These are true if they are of any member.
  needs_room: Bool = false,
  is_settling_in: Bool = false,

  // These have a bit for each kind that a member is, or can't live with. So comparing two parties,
  // which is most of the search's work, takes no loop.
  kinds: u64 = 0,
  kinds_avoided: u64 = 0,
}

fn PartySummary.new(state: State, ids: [Text]) -> PartySummary {
  var party = PartySummary {}
  for id in ids {
    party.add(id, state.animals.get(id) else panic("a rule keeps a bond's members"))
  }

  party
}

fn PartySummary.add(edit self, id: Str, take member: Animal) {
  if member.profile.restrictions.separate_room { @needs_room = true }
  if member.is_settling_in { @is_settling_in = true }
  @kinds |= bit_for(member.profile.kind())
  for species in Species.all {
    for size in BodySize.all {
      kind = Kind { species, size }
      if not member.profile.tolerates(kind) { @kinds_avoided |= bit_for(kind) }
    }
  }

  @ids.push(id)
  @profiles.push(take member.profile)
}

fn bit_for(kind: Kind) -> u64 {
  u64(1) << (Int(kind.species) * BodySize.all.size + Int(kind.size))
}

pub fn get_along(a: PartySummary, b: PartySummary) -> Bool {
  (a.kinds_avoided & b.kinds) == 0 and (b.kinds_avoided & a.kinds) == 0
}

// `when_empty` is the approval that the home would have with none of its `fosters`, which are
// parties.
pub data HomeSummary { id: Text, when_empty: Approval, fosters: List<Size> }

// The position of the newcomer's party.
pub const newcomer = 0

pub data Summary {
  parties: List<PartySummary>,
  homes: List<HomeSummary> = [],

  // A settling newcomer can only leave while its home is unsafe. If that's just because of other
  // fostered animals, these are their parties, and a chain can't move them all.
  reasons_to_leave: List<Size> = [],
}

// Of the animals that are at the shelter, it has only the newcomer's party.
pub fn Summary.new(state: State, newcomer_id: Str, now: Moment) -> Summary {
  subject = state.animals.get(newcomer_id) else panic("the caller has found it")
  var summary = Summary { parties: [PartySummary(state, state.party_ids(newcomer_id, subject))] }
  for (id, home) in state.homes.all().to_list() {
    fosters = summary.add_parties_in(state, id)
    own = summary.parties[newcomer]
    if own.is_settling_in
        and subject.lives_in(id)
        and own.profiles.all(profile => fit.is_safe(home, [], profile, now, own.profiles.size)) {
      summary.reasons_to_leave =
        fosters.filter(other => other != newcomer and not get_along(own, summary.parties[other]))
    }

    summary.homes.push(HomeSummary { id, when_empty: approvals.derive(home, [], now), fosters })
  }

  summary
}

// Adds the parties in the home that's about to be added, and returns their positions.
fn Summary.add_parties_in(edit self, state: State, home_id: Str) -> List<Size> {
  var fosters = List<Size>()
  for (id, animal) in state.placed_in(home_id) {
    ids = state.party_ids(id, animal)
    if ids[0] != id { continue }  // A bond is added once, for its first member.
    if id == @parties[newcomer].ids[0] {
      @parties[newcomer].home = @homes.size
      fosters.push(newcomer)
    } else {
      fosters.push(@parties.size)
      @parties.push(PartySummary { ..PartySummary(state, ids), home: @homes.size })
    }
  }

  fosters
}

// Whether a chain may move this party to make room.
pub fn Summary.is_movable(self, party: Size) -> Bool {
  is_only_reason_to_leave = @reasons_to_leave is [only] and only == party
  party != newcomer and not @parties[party].is_settling_in and not is_only_reason_to_leave
}

// One step of a chain. `to` is none while the search hasn't chosen where the party goes.
pub data Step { party: Size, to: Size? }

pub fn is_moved(party: Size, steps: [Step]) -> Bool { steps.any(step => step.party == party) }

// What some parties take up in a home, and the most places that one of them takes.
pub data Usage { places: Int = 0, rooms: Int = 0, largest: Int = 0, largest_with_room: Int = 0 }

pub fn Usage.add(edit self, party: PartySummary) {
  size = party.profiles.size
  @places += size
  @largest = max(@largest, size)
  if party.needs_room {
    @rooms += 1
    @largest_with_room = max(@largest_with_room, size)
  }
}

pub fn Summary.usage_of(self, parties: [Size]) -> Usage {
  var usage = Usage {}
  for party in parties { usage.add(@parties[party]) }
  usage
}
