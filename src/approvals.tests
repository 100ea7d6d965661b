import ./animals { Restrictions }
import ./homes { Household }
import ./samples { animal, avoiding, foster, home, now }

test "each resident narrows the approval" {
  terrier = animal(:dog, restrictions: Restrictions {
    not_with: [Group { species: :dog, sizes: [:large] }],
  })

  house = home(places: 3, household: Household { name: "Okafor", pets: [terrier] })
  smaller_dogs = Group { species: :dog, sizes: [:small, :medium] }
  expect derive(house, [], now).accepts == [smaller_dogs, Group { species: :cat }]

  approval = derive(house, [foster(animal(:dog, restrictions: avoiding(:cat)))], now)
  expect approval.accepts == [smaller_dogs] and approval.places_left == 2
  expect approval.lives_with == [Kind { species: :dog, size: :small }]
  expect approval.admits(animal(:dog))
  expect not approval.admits(animal(:dog, restrictions: avoiding(:dog)))
}

test "a lapsed home is approved for nothing" {
  expect derive(home(), [], now + 24h) == Approval { status: :lapsed, lapses_at: now + 24h }
}
