import ./helpers { grown_grove }

expect travel_hours(Marmoset.player.nest, Tree.acacia.place) == 1
expect travel_hours(Marmoset.player.nest, Tree.cedar.place) == 3
expect travel_hours(Tree.guava.place, Tree.acacia.place) == 4
expect travel_hours(Tree.fig.place, Tree.fig.place) == 0

test "the grove is as good from one nest as from the other" (seed: u32) {
  grove = grown_grove(seed)
  expect prospects(grove, :player) == prospects(grove, :rival)
}

fn prospects(grove: Grove, who: Marmoset) -> List<(Int, Int, Int)> {
  Tree.all
    .map(tree => {
      flow = grove.flow(tree)
      (travel_hours(who.nest, tree.place), Int(flow.rate), Int(flow.capacity))
    })
    .sorted()
}

test "travel takes an hour for each branch between any two places" {
  places = Tree.all.map(tree => tree.place) + Marmoset.all.map(who => who.nest)

  // These were counted on the map: Acacia to Guava, the player's nest, and the rival's.
  expect places.map(from => places.map(to => "{travel_hours(from, to)}").join(" ")) == [
    "0 1 2 2 2 3 4 1 3",
    "1 0 1 1 3 2 3 2 2",
    "2 1 0 2 4 3 2 3 1",
    "2 1 2 0 2 1 2 1 1",
    "2 3 4 2 0 1 2 1 3",
    "3 2 3 1 1 0 1 2 2",
    "4 3 2 2 2 1 0 3 1",
    "1 2 3 1 1 2 3 0 2",
    "3 2 1 1 3 2 1 2 0",
  ]
}
