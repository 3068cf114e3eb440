import ./grove { Flow }
import ./helpers { even_grove }
import ./woods { Woods }

// Returns the player's marks from 07:30 to 17:30.
fn marks(woods: Woods, tree: Tree, day: Day) -> Text {
  var symbols = ""
  for hour in 7..=17 {
    symbols.add(mark(Notebook.of(woods, :player), tree, day, hour).symbol)
  }

  symbols
}

test "the map alone rules out the times that the rival can't make" {
  expect Tree.all.map(tree => marks(Woods.new(even_grove()), tree, 1)) == [
    "..???????..",
    ".?????????.",
    "???????????",
    "???????????",
    "..???????..",
    ".?????????.",
    "???????????",
  ]
}

test "a small meal dates the latest visit, and fills in the day before" {
  var woods = Woods.new(even_grove())
  woods.visit(:rival, :dragon, :dig, tick_at(:rival, 1, 11))
  woods.visit(:rival, :dragon, :drink, tick_at(:rival, 1, 14))
  woods.visit(:player, :dragon, :drink, tick_at(:player, 2, 9))
  expect marks(woods, :dragon, 1) == "???????X..." and marks(woods, :dragon, 2) == "..?????????"
}

test "a full hole counts for just the time that it takes to fill" {
  // At 5 drops a half hour, 76 and 80 take 8 hours, 81 takes 8.5, and 86 takes 9.
  (capacity, known) =
    each((76, "??........?"), (80, "??........?"), (81, "??........?"), (86, "?.........?"))
  var woods = Woods.new(Grove { ..even_grove(), dragon: Flow { rate: 5, capacity } })
  woods.visit(:player, :dragon, :dig, tick_at(:player, 1, 11))
  woods.visit(:player, :dragon, :drink, tick_at(:player, 2, 17))
  expect marks(woods, :dragon, 2) == known
}

test "there was no visit before a look that found no hole, or before the hole was dug" {
  var woods = Woods.new(even_grove())
  woods.visit(:rival, :dragon, :drink, tick_at(:rival, 1, 9))
  woods.visit(:player, :dragon, each(:drink, :dig), tick_at(:player, 2, 12))
  expect marks(woods, :dragon, 1) == "..........." and marks(woods, :dragon, 2) == ".....??????"
}

test "finding no hole tells nothing of more than two days before" {
  var woods = Woods.new(even_grove())
  woods.visit(:player, :dragon, each(:drink, :dig), tick_at(:player, 3, 12))
  expect marks(woods, :dragon, 1) == "?????......" and marks(woods, :dragon, 2) == "..........."
}

test "a dig that ends as late as it can is on the chart" {
  var woods = Woods.new(even_grove())
  woods.visit(:rival, :dragon, :dig, tick_at(:rival, 1, 17))
  woods.visit(:player, :dragon, :drink, tick_at(:player, 2, 7))
  expect marks(woods, :dragon, 1) == "??????????X"
}
