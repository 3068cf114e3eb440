import ./duel { Duel }
import ./helpers { Wish, circuit_from, grown_grove }

fn round_of(action: Action, trees: [Tree]) -> Circuit {
  circuit_from(:player, trees.map(tree => Wish { tree, action, wait: 0 }))
}

// Digs for two days, and then makes the same round every day.
fn creature_of_habit(day: Day) -> Circuit {
  match day {
    1 => round_of(:dig, [:acacia, :balsa])
    2 => round_of(:dig, [:dragon, :ebony])
    else => round_of(:drink, [:acacia, :balsa, :dragon, :fig, :ebony])
  }
}

fn play_duel(seed: u32, player: fn(Notebook, Day) -> Circuit) -> Duel {
  var duel = Duel.new(grown_grove(seed), seed)
  while duel.today() is some(day) { duel.play_day(player(duel.notebook(:player), day)) }
  duel
}

test "the rival learns to come just ahead of a creature of habit, and wins" {
  duel = play_duel(u32(each(0..10)), (_, day) => creature_of_habit(day))
  mine = duel.notebook(:player).visits
  just_ahead = duel.notebook(:rival).visits.count(theirs => {
    theirs.drops() > 0
      and mine.any(visit => visit.tree == theirs.tree and visit.at == theirs.at + 1)
  })

  expect just_ahead >= 5
  expect duel.leader() == :rival
}

test "the rival digs its own holes if the player stays home" {
  duel = play_duel(u32(each(0..5)), (_, _) => Circuit.new(:player))
  expect duel.woods.visits.count(visit => visit.found is :new_hole) >= 3
  expect duel.leader() == :rival
}

// A late dig seldom pays, so these are duels in which one does.
test "the rival may dig a tree again once it has found the hole healed" {
  visits = play_duel(u32(each(48, 55, 188)), (_, _) => Circuit.new(:player)).woods.visits
  expect Tree.all.any(tree => {
    findings = visits.filter(visit => visit.tree == tree and visit.found is not :sap(_))
    findings.last_items(3).map(visit => visit.found) == [:new_hole, :no_hole, :new_hole]
  })
}

test "a player who reads the clues as well as the rival does can win, and can lose" {
  var wins = 0
  for seed in 0..20 {
    duel = play_duel(u32(seed), (notebook, day) => plan(notebook, day, u32(seed + 100)))
    if duel.leader() == :player { wins += 1 }
  }

  expect 8 <= wins <= 18
}

test "the rival plans a day after any play at all" (seed: u32, days: [List<Wish>; 8]) {
  expect play_duel(seed, (_, day) => circuit_from(:player, days[day - 1])).days_played == 8
}
