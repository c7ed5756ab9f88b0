import /tests/samples { Large, Plain, Recipe }

fn expect_converts(plain: Plain) {
  source = Tree.build(plain.width, plain.height, (x, y) => plain.at(x, y))
  expect convert(source) == building.from_list(plain.area(), plain.cells)
}

test "a converted tree is the one that its cells would build" (recipe: Recipe, sample: Large) {
  expect_converts(recipe.plain())
  expect_converts(sample.plain())
}
