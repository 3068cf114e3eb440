import ./clock { tick_at }
import ./grove { Flow, Grove }
import ./helpers { even_grove }

test "a small meal tells when the other marmoset came" {
  var woods = Woods.new(even_grove())
  woods.visit(:player, :fig, :dig, tick_at(:player, 1, 12))
  woods.visit(:player, :fig, :drink, tick_at(:player, 1, 14))
  woods.visit(:rival, :fig, :drink, tick_at(:rival, 1, 15))
  woods.visit(:player, :fig, :drink, tick_at(:player, 1, 17))

  mine = Notebook.of(woods, :player)
  expect read_clue(mine, 0) is none
  expect read_clue(mine, 1) == :untouched
  expect read_clue(mine, 2) == :other_came_at(tick_at(:rival, 1, 15))
  expect read_visit(mine, 2) == :other_drank(tick_at(:rival, 1, 15), 30) and mine.total() == 20 + 15

  theirs = Notebook.of(woods, :rival)
  expect theirs.visits.size == 1 and read_clue(theirs, 0) == :other_came_at(tick_at(:player, 1, 14))
  expect read_visit(theirs, 0) == :others_hole(tick_at(:player, 1, 14))
}

test "a full hole hides a robbery" {
  var woods = Woods.new(even_grove())
  woods.visit(:player, :fig, :dig, tick_at(:player, 1, 12))
  woods.visit(:rival, :fig, :drink, tick_at(:rival, 1, 13))
  woods.visit(:player, :fig, :drink, tick_at(:player, 2, 10))
  expect read_clue(Notebook.of(woods, :player), 1) == :brimming
}

test "a dig leaves no trace until it ends" {
  var woods = Woods.new(even_grove())
  woods.visit(:player, :fig, :dig, tick_at(:player, 1, 12))
  woods.visit(:player, :fig, :drink, tick_at(:player, 1, 15))
  woods.visit(:rival, :fig, :dig, tick_at(:rival, 1, 16))  // It has been at the tree since 12:30.
  woods.visit(:player, :fig, :drink, tick_at(:player, 2, 7))

  mine = Notebook.of(woods, :player)
  expect read_clue(mine, 1) == :untouched
    and read_clue(mine, 2) == :other_came_at(tick_at(:rival, 1, 16))
}

test "sap that's more than a day old still tells who came" {
  slow = Flow { rate: 1, capacity: 32 }
  var woods = Woods.new(Grove { ..even_grove(), balsa_fig: slow })
  woods.visit(:player, :fig, :dig, tick_at(:player, 1, 12))
  woods.visit(:rival, :fig, :drink, tick_at(:rival, 1, 15))
  woods.visit(:player, :fig, :drink, tick_at(:player, 3, 7))
  woods.visit(:player, :fig, :drink, tick_at(:player, 4, 10))

  mine = Notebook.of(woods, :player)
  expect read_clue(mine, 1) == :other_came_at(tick_at(:rival, 1, 15))
    and read_clue(mine, 2) == :untouched
}
