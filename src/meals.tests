import ./grove { Flow, Grove }
import ./helpers { even_grove }

test "a small meal tells when the other marmoset came" {
  var woods = Woods.new(even_grove())
  woods.visit(:player, :fig, :dig, 12)
  woods.visit(:player, :fig, :drink, 16)
  woods.visit(:rival, :fig, :drink, 19)
  woods.visit(:player, :fig, :drink, 22)

  mine = Notebook.of(woods, :player)
  expect read_clue(mine, 0) is none
  expect read_clue(mine, 1) == :untouched
  expect read_clue(mine, 2) == :other_came_at(19)
  expect read_visit(mine, 2) == :other_drank(19, 30) and mine.total() == 20 + 15

  theirs = Notebook.of(woods, :rival)
  expect theirs.visits.size == 1 and read_clue(theirs, 0) == :other_came_at(16)
  expect read_visit(theirs, 0) == :others_hole(16)
}

test "a full hole hides a robbery" {
  var woods = Woods.new(even_grove())
  woods.visit(:player, :fig, :dig, 12)
  woods.visit(:rival, :fig, :drink, 15)
  woods.visit(:player, :fig, :drink, 32)
  expect read_clue(Notebook.of(woods, :player), 1) == :brimming
}

test "a dig leaves no trace until it ends" {
  var woods = Woods.new(even_grove())
  woods.visit(:player, :fig, :dig, 12)
  woods.visit(:player, :fig, :drink, 18)
  woods.visit(:rival, :fig, :dig, 21)  // It has been at the tree since tick 13.
  woods.visit(:player, :fig, :drink, 26)

  mine = Notebook.of(woods, :player)
  expect read_clue(mine, 1) == :untouched and read_clue(mine, 2) == :other_came_at(21)
}

test "sap that's more than a day old still tells who came" {
  slow = Flow { rate: 1, capacity: 32 }
  var woods = Woods.new(Grove { ..even_grove(), balsa_fig: slow })
  woods.visit(:player, :fig, :dig, 12)
  woods.visit(:rival, :fig, :drink, 19)
  woods.visit(:player, :fig, :drink, 50)
  woods.visit(:player, :fig, :drink, 80)

  mine = Notebook.of(woods, :player)
  expect read_clue(mine, 1) == :other_came_at(19) and read_clue(mine, 2) == :untouched
}
