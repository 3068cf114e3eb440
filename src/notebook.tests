import ./grove { Flow }
import ./helpers { even_grove }

test "a small meal tells when the other marmoset came" {
  var woods = Woods.new(even_grove())
  woods.visit(:player, :fig, :dig, 12)
  woods.visit(:player, :fig, :drink, 16)
  woods.visit(:rival, :fig, :drink, 19)
  woods.visit(:player, :fig, :drink, 22)

  mine = Notebook.of(woods, :player)
  expect mine.clue(0) is none
  expect mine.clue(1) == :untouched
  expect mine.clue(2) == :other_came_at(19)
  expect mine.before(2).expected(:fig, 22) == 30 and mine.total() == 20 + 15

  theirs = Notebook.of(woods, :rival)
  expect theirs.visits.size == 1 and theirs.clue(0) == :other_came_at(16)
  expect theirs.before(0).expected(:fig, 19) is none
}

test "a full hole hides a robbery" {
  var woods = Woods.new(even_grove())
  woods.visit(:player, :fig, :dig, 12)
  woods.visit(:rival, :fig, :drink, 15)
  woods.visit(:player, :fig, :drink, 32)
  expect Notebook.of(woods, :player).clue(1) == :brimming
}

test "a dig leaves no trace until it ends" {
  var woods = Woods.new(even_grove())
  woods.visit(:player, :fig, :dig, 12)
  woods.visit(:player, :fig, :drink, 18)
  woods.visit(:rival, :fig, :dig, 21)  // It has been at the tree since tick 13.
  woods.visit(:player, :fig, :drink, 26)

  mine = Notebook.of(woods, :player)
  expect mine.clue(1) == :untouched and mine.clue(2) == :other_came_at(21)
}

test "sap that's more than a day old still tells who came" {
  slow = Flow { rate: 1, capacity: 32 }
  var woods = Woods.new(Grove { ..even_grove(), balsa_fig: slow })
  woods.visit(:player, :fig, :dig, 12)
  woods.visit(:rival, :fig, :drink, 19)
  woods.visit(:player, :fig, :drink, 50)
  woods.visit(:player, :fig, :drink, 80)

  mine = Notebook.of(woods, :player)
  expect mine.clue(1) == :other_came_at(19) and mine.clue(2) == :untouched
}
