// Finds the parties and homes that a search needn't try, because it tries others just like them.
//
// Parties that differ only in their names can stand in for each other, and so can homes with the
// same approval and such parties.
import ../animals { Profile }
import ../approvals { Approval }
import ../chains { max_moves }
import ./summary { Summary, newcomer }

// A chain enters one home for each move and one for the newcomer, and takes nobody out of any
// other.
const max_homes_in_chain = max_moves + 1

pub data LookAlikes {
  // For each party, the last before it in its home that's just like it, and so might as well leave
  // first.
  twins: List<Size?>,

  // For each home, whether a chain could always use an earlier home that's just like it.
  is_redundant: List<Bool>,
}

// With these, a search tries every party and home.
pub fn LookAlikes.ignored(summary: Summary) -> LookAlikes {
  LookAlikes {
    twins: List<Size?>.filled(summary.parties.size, none),
    is_redundant: List.filled(summary.homes.size, false),
  }
}

pub fn LookAlikes.find(summary: Summary) -> LookAlikes {
  var found = LookAlikes.ignored(summary)
  var looks = Map<(List<Profile>, Bool), Int>(), homes_like = Map<(Approval, List<Int>), Int>()
  for at, home in summary.homes {
    var held = List<Int>()
    for party in home.fosters {
      unnamed = summary.parties[party].profiles.map(profile => Profile { ..profile, name: "-" })
      count = looks.size
      look = looks.get_or_insert((unnamed, summary.is_movable(party)), count)
      found.twins[party] = held.find_last_where(other => other == look).map(i => home.fosters[i])
      held.push(look)
    }

    if summary.parties[newcomer].home == at { continue }
    held.sort()
    approval = Approval { ..copy home.when_empty, lapses_at: none }
    edit seen = homes_like.get_or_insert((approval, held), 0)
    seen += 1
    found.is_redundant[at] = seen > max_homes_in_chain
  }

  found
}
