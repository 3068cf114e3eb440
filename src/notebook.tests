import ./clock { tick_at }
import ./helpers { even_grove }

test "a marmoset knows what its own last stop at a tree found, however long ago" {
  (dug, looked) = (tick_at(:player, 1, 12), tick_at(:player, 7, 9))
  var woods = Woods.new(even_grove())
  woods.visit(:player, :fig, :dig, dug)
  woods.visit(:rival, :fig, :drink, tick_at(:rival, 2, 9))
  woods.visit(:rival, :cedar, :dig, tick_at(:rival, 6, 11))
  woods.visit(:player, :fig, :drink, looked)

  mine = Notebook.of(woods, :player)
  expect mine.knowledge_before(0, :fig) == :never_visited
  expect mine.knowledge_before(1, :fig) == :hole(dug)
  expect mine.knowledge(:fig) == :no_hole(looked)
  expect mine.knowledge(:cedar) == :never_visited
}
