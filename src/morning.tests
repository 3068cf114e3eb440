import ./clock { tick_at }
import ./grove { Flow, Marmoset, Place }
import ./helpers { even_grove, eventful_notebook, grown_grove }
import ./woods { Woods }

test "the morning's heading has the drops that the player has drunk" {
  expect morning(eventful_notebook(), 3).lines()[0] == "=== Day 3 of 8. You've drunk 230 drops. ==="
}

test "the map has each tree's own numbers under its name" {
  grove = Grove {
    acacia_guava: Flow { rate: 1, capacity: 16 },
    ebony_cedar: Flow { rate: 3, capacity: 54 },
    balsa_fig: Flow { rate: 5, capacity: 160 },
    dragon: Flow { rate: 6, capacity: 192 },
  }

  expect map(grove).lines() == [
    "    Acacia --------- Balsa --------- Cedar",
    "  2/h, max 16    10/h, max 160    6/h, max 54",
    "       |               |               |",
    "   YOUR NEST ------ Dragon ------ RIVAL'S NEST",
    "       |         12/h, max 192         |",
    "       |               |               |",
    "     Ebony ---------- Fig ---------- Guava",
    "  6/h, max 54    10/h, max 160    2/h, max 16",
  ]
}

// Finds a name on the map as a person would. Each place is 3 lines tall and 16 columns wide.
fn place_on(drawn: Str, name: Str) -> Place {
  for index, line in drawn.lines() {
    if line.find_bytes(name) is some(column) {
      return Place { row: index / 3, column: column / 16 }
    }
  }

  panic("{name} isn't on the map")
}

test "the map draws each tree and nest where it is" {
  drawn = map(even_grove())
  expect Tree.all.all(tree => place_on(drawn, tree.title) == tree.place)
  expect place_on(drawn, "YOUR NEST") == Marmoset.player.nest
  expect place_on(drawn, "RIVAL'S NEST") == Marmoset.rival.nest
}

test "the map's numbers are what a hole gives after an hour, and after days" (seed: u32) {
  grove = grown_grove(seed)
  drawn = map(grove)
  for tree in Tree.all {
    var woods = Woods.new(grove)
    woods.visit(:player, tree, :dig, tick_at(:player, 1, 13))
    woods.visit(:player, tree, :drink, tick_at(:player, 1, 14))
    woods.visit(:player, tree, :drink, tick_at(:player, 3, 14))

    place = place_on(drawn, tree.title)
    label = drawn.lines()[3 * place.row + 1][16 * place.column..].first_bytes(16).trim()
    expect label == "{woods.visits[1].drops()}/h, max {woods.visits[2].drops()}"
  }
}

test "the notes have each tree's last visit, and the rival's" {
  expect notes(eventful_notebook()).lines() == [
    "  Tree    Your last visit       The rival's latest known visits",
    "  Acacia  day 2 08:00",
    "  Balsa   day 2 14:00           day 1 16:30, day 2 13:30",
    "  Cedar   day 2 12:00",
    "  Dragon  day 2 16:00, no hole",
    "  Ebony   never",
    "  Fig     never",
    "  Guava   never",
  ]
}

test "the notes have the rival's three latest visits, oldest first" {
  var woods = Woods.new(even_grove())
  woods.visit(:player, :fig, :dig, tick_at(:player, 1, 12))
  for day in 2..=6 {
    woods.visit(:rival, :fig, :drink, tick_at(:rival, day, 7 + day))
    woods.visit(:player, :fig, :drink, tick_at(:player, day, 15))
  }

  expect notes(Notebook.of(woods, :player)).lines()[6]
    == "  Fig     day 6 15:00      day 4 11:30, day 5 12:30, day 6 13:30"
}

test "the notes date every time that the rival could come" {
  for day in 1..=8 {
    for hour in 7..=17 {
      expect date(tick_at(:rival, day, hour)) == "day {day} {hour.zero_pad(2)}:30"
    }
  }
}
