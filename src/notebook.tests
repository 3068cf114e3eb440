import ./clock { tick_at }
import ./grove { Flow }
import ./helpers { even_grove }

test "a small meal tells when the other marmoset came" {
  var woods = Woods.new(even_grove())
  woods.visit(:player, :fig, :dig, 12)
  woods.visit(:player, :fig, :drink, 16)
  woods.visit(:rival, :fig, :drink, 19)
  woods.visit(:player, :fig, :drink, 22)

  mine = Notebook.of(woods, :player)
  expect mine.clue(0) is none
  expect mine.clue(1) == :untouched
  expect mine.clue(2) == :other_came_at(19)
  expect mine.knowledge_before(2, :fig) == :hole(16) and mine.total() == 20 + 15

  theirs = Notebook.of(woods, :rival)
  expect theirs.visits.size == 1 and theirs.clue(0) == :other_came_at(16)
  expect theirs.knowledge_before(0, :fig) == :never_visited
}

test "a marmoset knows what its own last stop at a tree found, however long ago" {
  (dug, looked) = (tick_at(:player, 1, 12), tick_at(:player, 7, 9))
  var woods = Woods.new(even_grove())
  woods.visit(:player, :fig, :dig, dug)
  woods.visit(:rival, :fig, :drink, tick_at(:rival, 2, 9))
  woods.visit(:rival, :cedar, :dig, tick_at(:rival, 6, 11))
  woods.visit(:player, :fig, :drink, looked)

  mine = Notebook.of(woods, :player)
  expect mine.knowledge_before(0, :fig) == :never_visited
  expect mine.knowledge_before(1, :fig) == :hole(dug)
  expect mine.knowledge(:fig) == :no_hole(looked)
  expect mine.knowledge(:cedar) == :never_visited
}

test "a full hole hides a robbery" {
  var woods = Woods.new(even_grove())
  woods.visit(:player, :fig, :dig, 12)
  woods.visit(:rival, :fig, :drink, 15)
  woods.visit(:player, :fig, :drink, 32)
  expect Notebook.of(woods, :player).clue(1) == :brimming
}

test "a dig leaves no trace until it ends" {
  var woods = Woods.new(even_grove())
  woods.visit(:player, :fig, :dig, 12)
  woods.visit(:player, :fig, :drink, 18)
  woods.visit(:rival, :fig, :dig, 21)  // It has been at the tree since tick 13.
  woods.visit(:player, :fig, :drink, 26)

  mine = Notebook.of(woods, :player)
  expect mine.clue(1) == :untouched and mine.clue(2) == :other_came_at(21)
}

test "sap that's more than a day old still tells who came" {
  slow = Flow { rate: 1, capacity: 32 }
  var woods = Woods.new(Grove { ..even_grove(), balsa_fig: slow })
  woods.visit(:player, :fig, :dig, 12)
  woods.visit(:rival, :fig, :drink, 19)
  woods.visit(:player, :fig, :drink, 50)
  woods.visit(:player, :fig, :drink, 80)

  mine = Notebook.of(woods, :player)
  expect mine.clue(1) == :other_came_at(19) and mine.clue(2) == :untouched
}
