import ./grove { Tree }
import ./helpers { Wish, circuit_from, even_grove, grown_grove }

test "whoever comes just ahead takes nearly all" {
  var duel = Duel.new(even_grove(), 0)
  var digs = Circuit.new(:player), drinks = Circuit.new(:player), robs = Circuit.new(:rival)
  digs.add(:dragon, :dig, 7)
  drinks.add(:dragon, :drink, 8)
  robs.add(:dragon, :drink, 7)

  duel.follow(digs, robs)
  expect duel.leader() is none
  duel.follow(drinks, robs)
  expect duel.woods.visits.map(visit => visit.found) == [:no_hole, :new_hole, :sap(80), :sap(5)]
  expect duel.leader() == :rival and duel.today() == 3
}

test "a duel ends after its last day" {
  var duel = Duel.new(even_grove(), 0)
  for _ in 0..8 { duel.follow(Circuit.new(:player), Circuit.new(:rival)) }
  expect duel.today() is none
}

// The model keeps a level for each hole, and lets the sap drip in, half an hour at a time. It
// also counts the half hours that each hole has been left alone.
test "the meals match a plain model" (seed: u8, days: [(List<Wish>, List<Wish>); 8]) {
  grove = grown_grove(seed)
  var duel = Duel.new(grove, 0), levels = Map<Tree, Int>(), meals = List<(Marmoset, Tree, Int)>()
  var idle = Map<Tree, Int>()
  for (my_wishes, their_wishes) in days {
    mine = circuit_from(:player, my_wishes)
    theirs = circuit_from(:rival, their_wishes)
    duel.follow(mine, theirs)

    for half_hour in 12..36 {
      circuit = if half_hour % 2 == 0 { mine } else { theirs }
      for stop in circuit.stops {
        if stop.start + (if stop.action is :dig { 4 } else { 0 }) != half_hour / 2 { continue }
        meals.push((circuit.who, stop.tree, levels.get(stop.tree) else 0))
        if stop.action is :dig or levels.has(stop.tree) {
          levels[stop.tree] = 0
          idle[stop.tree] = 0
        }
      }

      for tree in levels.keys() {
        levels[tree] = min(levels[tree] + grove.flow(tree).rate, grove.flow(tree).capacity)
        idle[tree] += 1
        if idle[tree] > 48 { _ = levels.swap_remove(tree) }
      }
    }
  }

  expect duel.woods.visits.map(visit => (visit.who, visit.tree, Int(visit.drops()))) == meals
}
