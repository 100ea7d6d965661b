import ../animals { Group, Groups, Restrictions }
import ../samples { animal }

test "two parties clash exactly when one of them can't live with a kind in the other" {
  (avoided, other) = (
    Kind { species: each(Species.all), size: each(BodySize.all) },
    Kind { species: each(Species.all), size: each(BodySize.all) },
  )
  var wary = PartySummary {}, stranger = PartySummary {}
  not_with: Groups = [Group { species: avoided.species, sizes: [avoided.size] }]
  wary.add("x", Animal { profile: animal(:cat, restrictions: Restrictions { not_with }) })
  wary.add("y", Animal { profile: animal(:cat) })
  stranger.add("z", Animal { profile: animal(other.species, other.size) })
  expect get_along(wary, stranger) == (other != avoided)
    and get_along(stranger, wary) == (other != avoided)
}
