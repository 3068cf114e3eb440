expect travel_hours(Marmoset.player.nest, Tree.acacia.place) == 1
expect travel_hours(Marmoset.player.nest, Tree.cedar.place) == 3
expect travel_hours(Tree.guava.place, Tree.acacia.place) == 4
expect travel_hours(Tree.fig.place, Tree.fig.place) == 0

test "the grove is as good from one nest as from the other" (seed: u32) {
  var rng = random.new(seed)
  grove = Grove.grow(edit rng)
  expect prospects(grove, :player) == prospects(grove, :rival)
}

fn prospects(grove: Grove, who: Marmoset) -> List<(Int, Int, Int)> {
  Tree.all
    .map(tree => {
      flow = grove.flow(tree)
      (travel_hours(who.nest, tree.place), Int(flow.rate), Int(flow.capacity))
    })
    .sorted()
}
