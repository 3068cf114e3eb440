import random
import ./circuit { Circuit }
import ./grove { Flow, Grove }
import ./helpers { Wish, circuit_from, even_grove }
import ./rival

// Reads a row of the replay as a person would: each stop's half hour by the ruler, its tree's
// letter, whether it's a dig, and its drops.
fn read_row(row: Str) -> List<(Int, Text, Bool, Int)> {
  var stops = List<(Int, Text, Bool, Int)>()
  for column, letter in row.bytes {
    if column < 12 or letter is not 'A'..='G' { continue }
    (word, _) = row[column..].cut(' ')
    digits = word.bytes.filter(byte => byte.is_digit())
    stops.push((2 + (column - 12) / 3, word[..1], word.contains("dig"), digits.to_int() else 0))
  }

  stops
}

test "the replay shows every stop of both routes" (seed: u32, days: [List<Wish>; 8]) {
  var rng = random.new(seed)
  var duel = Duel.new(Grove.grow(edit rng), seed)
  for wishes in days { duel.play_day(circuit_from(:player, wishes)) }

  text = replay(duel)
  lines = text.lines()
  expect lines.all(line => line.size <= 80)
  for day in 0..8 {
    for who in Marmoset.all {
      visits = duel.woods.visits.filter(visit => visit.who == who and visit.at / 24 == day)
      row = lines[3 + 3 * day + Int(who)]
      expect read_row(row) == visits.map(visit => {
        is_dig = visit.action is :dig
        start = visit.at % 24 - (if is_dig { 8 } else { 0 })
        (start, visit.tree.name[..1].upper_ascii(), is_dig, Int(visit.drops()))
      })

      expect row.ends_with(" {visits.sum(visit => Int(visit.drops()))}")
    }
  }
}

test "marks show who came just ahead, and who was found out" {
  var woods = Woods.new(even_grove())
  woods.visit(:player, :dragon, :dig, tick_at(:player, 1, 11))
  woods.visit(:rival, :dragon, :drink, tick_at(:rival, 1, 13))
  woods.visit(:player, :dragon, :drink, tick_at(:player, 1, 14))
  woods.visit(:player, :acacia, :drink, tick_at(:player, 1, 16))
  expect woods.visits.map(visit => cell(woods, visit))
    == ["D~~dig~~~~~~~~~~~~~~~~*", "D25!", "D5", "A-"]
}

test "the verdict names a winner only after the last day" {
  var duel = Duel.new(even_grove(), 7)
  expect replay(duel) == "You leave before the first dawn."
  for _ in 0..7 { duel.play_day(Circuit.new(:player)) }
  expect verdict(duel).contains("You leave early, with the rival ahead.")
  duel.play_day(Circuit.new(:player))
  expect verdict(duel).starts_with("You drank 0 drops, and came just ahead 0 times.")
  expect verdict(duel).contains("The rival wins.") and verdict(duel).ends_with("--seed 7.")
}

test "the verdict goes to whoever drank more" {
  var winners = Set<Marmoset>()
  for seed in 0..12 {
    var duel = Duel.new(even_grove(), u32(seed))
    while duel.today() is some(day) {
      duel.play_day(rival.plan(duel.notebook(:player), day, u32(seed + 100)))
    }

    lead = duel.notebook(:player).total() - duel.notebook(:rival).total()
    expect verdict(duel).contains("You win!") == (lead > 0)
    expect verdict(duel).contains("The rival wins.") == (lead < 0)
    if duel.leader() is some(winner) { winners.add(winner) }
  }

  expect winners.size == 2
}

test "equal scores are a draw" {
  dry = Flow { rate: 1, capacity: 0 }
  var duel = Duel.new(Grove { acacia_guava: dry, ebony_cedar: dry, balsa_fig: dry, dragon: dry }, 7)
  for _ in 0..7 { duel.play_day(Circuit.new(:player)) }
  expect verdict(duel).contains("You leave early, with the scores level.")

  duel.play_day(Circuit.new(:player))
  expect verdict(duel) == """
    You drank 0 drops, and came just ahead 0 times.
    The rival drank 0 drops, and came just ahead 0 times.
    It's a draw.
    To play this grove again, use --seed 7.
    """
}

test "a player who leaves while ahead doesn't win" {
  var duel = Duel.new(even_grove(), 7), circuit = Circuit.new(:player)
  circuit.add(:acacia, :dig, 7)
  circuit.add(:acacia, :drink, 16)
  duel.play_day(circuit)
  expect verdict(duel).starts_with("You drank 50 drops")
  expect verdict(duel).contains("You leave early, while you're ahead.")
}
