fn cat_with(take restrictions: Restrictions) -> Profile {
  Profile { name: "Miso", species: :cat, size: :small, restrictions }
}

test "an animal tolerates every kind but those that it lists" (kind: Kind) {
  cat = cat_with(Restrictions {
    not_with: [Group { species: :dog, sizes: [:large] }, Group { species: :bird }],
  })

  is_listed = kind == Kind { species: :dog, size: :large } or kind.species == :bird
  expect cat.tolerates(kind) == not is_listed
}

test "one that has to be the only animal tolerates none" (kind: Kind) {
  expect not cat_with(Restrictions { only_animal: true }).tolerates(kind)
}
