import ./circuit { Circuit }
import ./grove { Flow, Grove }
import ./helpers { Wish, circuit_from, even_grove, grown_grove, on_day_5, type_line }
import ./rival

// What the replay says of one stop. `half_hour` is when it starts, counting from 06:00.
data Entry { half_hour: Int, letter: Text, is_dig: Bool, found: Text, mark: Text }

// Reads a row of the replay as a person would.
fn read_row(row: Str) -> List<Entry> {
  var entries = List<Entry>()
  for column, letter in row.bytes {
    if column < 12 or letter is not 'A'..='G' { continue }
    (word, _) = row[column..].cut(' ')
    ending = word[1..].replace("dig", "").replace("~", "")
    found = ending.trim_suffix("!").trim_suffix("*")
    entries.push(Entry {
      half_hour: 2 + (column - 12) / 3,
      letter: word[..1],
      is_dig: word.contains("dig"),
      found,
      mark: ending[found.size..],
    })
  }

  entries
}

fn is_small_meal(woods: Woods, visit: Visit) -> Bool {
  visit.found is :sap(amount) and amount < woods.grove.flow(visit.tree).capacity
}

// Works out the marks from whoever came to the tree next, without reading any clues.
fn true_entry(woods: Woods, visit: Visit) -> Entry {
  var mark = ""
  next = woods.visits.first_where(later => later.tree == visit.tree and later.at > visit.at)
  if next is some(other) and other.who != visit.who and visit.found is not :no_hole {
    if is_small_meal(woods, other) { mark = "*" }
    if other.at == visit.at + 1 and visit.drops() > 0 { mark = "!" }
  }

  is_dig = visit.action is :dig
  Entry {
    half_hour: visit.at % 24 - (if is_dig { 8 } else { 0 }),
    letter: visit.tree.name[..1].upper_ascii(),
    is_dig,
    found: match visit.found {
      :no_hole => "-"
      :new_hole => ""
      :sap(amount) => "{amount}"
    },
    mark,
  }
}

// Says how many of a marmoset's visits were next followed by a small meal of the other's, of how
// many.
fn true_exposure(woods: Woods, who: Marmoset) -> (Int, Int) {
  var found = 0, made = 0
  for visit in woods.visits {
    if visit.who != who or visit.found is :no_hole { continue }
    made += 1
    next = woods.visits.first_where(later => later.tree == visit.tree and later.at > visit.at)
      else continue
    if next.who != who and is_small_meal(woods, next) { found += 1 }
  }

  (found, made)
}

fn check_replay(duel: Duel) {
  text = replay(duel)
  lines = text.lines()
  expect lines.all(line => line.size <= 80)
  expect lines.count(line => line.starts_with("Day ")) == duel.days_played

  // The ruler has each hour above the column where `read_row` takes it to be.
  for hour in 7..=16 {
    expect lines[2][12 + 6 * (hour - 7)..].starts_with("{hour.zero_pad(2)}h")
  }

  for who in Marmoset.all {
    var total = 0, ambushes = 0
    for day in 0..duel.days_played {
      visits = duel.woods.visits.filter(visit => visit.who == who and visit.at / 24 == day)
      entries = visits.map(visit => true_entry(duel.woods, visit))
      drunk = visits.sum(visit => Int(visit.drops()))

      row = lines[3 + 3 * day + Int(who)]
      expect row[..12].trim() == if who is :player { "Day {day + 1} you" } else { "rival" }
      expect read_row(row) == entries
      expect row.ends_with(" {drunk}")
      total += drunk
      ambushes += entries.count(entry => entry.mark == "!")
    }

    name = if who is :player { "You" } else { "The rival" }
    expect text.contains("\n{name} drank {drops(total)}, and came just ahead {ambushes} time")
  }

  theirs = true_exposure(duel.woods, :rival)
  mine = true_exposure(duel.woods, :player)
  expect lines[lines.size - 3]
    == "You found out {theirs.0} of the rival's {theirs.1} visits, and it found out {mine.0} of your {mine.1}."
}

test "the replay shows every stop of both routes" (seed: u32, days: [List<Wish>; 8]) {
  set_time_limit(120s)
  var duel = Duel.new(grown_grove(seed), seed)
  for wishes in days {
    duel.play_day(circuit_from(:player, wishes))
    check_replay(duel)
  }
}

test "marks show who came just ahead, and who was found out" {
  var woods = Woods.new(even_grove())
  woods.visit(:player, :dragon, :dig, tick_at(:player, 1, 11))
  woods.visit(:rival, :dragon, :drink, tick_at(:rival, 1, 13))
  woods.visit(:player, :dragon, :drink, tick_at(:player, 1, 14))
  woods.visit(:player, :acacia, :drink, tick_at(:player, 1, 16))
  expect woods.visits.map(visit => cell(woods, visit))
    == ["D~~dig~~~~~~~~~~~~~~~~*", "D25!", "D5", "A-"]
}

test "a look isn't a visit, and one meal dates both a dig and the drink that follows at once" {
  var woods = Woods.new(even_grove())
  woods.visit(:rival, :dragon, :drink, tick_at(:rival, 1, 7))
  woods.visit(:player, :dragon, :dig, tick_at(:player, 1, 11))
  woods.visit(:player, :dragon, :drink, tick_at(:player, 1, 11))
  woods.visit(:rival, :dragon, :drink, tick_at(:rival, 1, 13))
  woods.visit(:player, :acacia, :drink, tick_at(:player, 1, 14))
  expect discoveries(woods)
    == "You found out 0 of the rival's 1 visits, and it found out 2 of your 2."
}

test "the verdict names a winner only after the last day" {
  var duel = Duel.new(even_grove(), 7)
  expect replay(duel) == "You leave before the first dawn."
  for _ in 0..7 { duel.play_day(Circuit.new(:player)) }
  expect verdict(duel).contains("You leave early, with the rival ahead.")
  duel.play_day(Circuit.new(:player))
  expect verdict(duel).starts_with("You drank 0 drops, and came just ahead 0 times.")
  expect verdict(duel).contains("The rival wins.") and verdict(duel).ends_with("--seed 7.")
}

test "the verdict goes to whoever drank more" {
  var winners = Set<Marmoset>()
  for seed in 0..12 {
    var duel = Duel.new(even_grove(), u32(seed))
    while duel.today() is some(day) {
      duel.play_day(rival.plan(duel.notebook(:player), day, u32(seed + 100)))
    }

    check_replay(duel)
    lead = duel.notebook(:player).total() - duel.notebook(:rival).total()
    expect verdict(duel).contains("You win!") == (lead > 0)
    expect verdict(duel).contains("The rival wins.") == (lead < 0)
    if duel.leader() is some(winner) { winners.add(winner) }
  }

  expect winners.size == 2
}

test "equal scores are a draw" {
  dry = Flow { rate: 1, capacity: 0 }
  var duel = Duel.new(Grove { acacia_guava: dry, ebony_cedar: dry, balsa_fig: dry, dragon: dry }, 7)
  for _ in 0..7 { duel.play_day(Circuit.new(:player)) }
  expect verdict(duel).contains("You leave early, with the scores level.")

  duel.play_day(Circuit.new(:player))
  expect duel.woods.visits.count(visit => visit.found is :new_hole) == 5
  expect verdict(duel) == """
    You drank 0 drops, and came just ahead 0 times.
    The rival drank 0 drops, and came just ahead 0 times.
    You found out 0 of the rival's 5 visits, and it found out 0 of your 0.
    It's a draw.
    To play this grove again, use --seed 7.
    """
}

test "a player who leaves while ahead doesn't win" {
  var duel = Duel.new(even_grove(), 7), circuit = Circuit.new(:player)
  circuit.add(:acacia, :dig, 7)
  circuit.add(:acacia, :drink, 16)
  duel.play_day(circuit)
  expect verdict(duel).starts_with("You drank 50 drops")
  expect verdict(duel).contains("You leave early, while you're ahead.")
}

test "the replay counts the visits that each marmoset found out" {
  var session = on_day_5()
  expect session.closing()
    .contains("You found out 7 of the rival's 13 visits, and it found out 5 of your 14.")

  for line in ["rest", "go", "go", "d at 14", "quit"] { _ = type_line(edit session, line) }
  expect session.closing()
    .contains("You found out 7 of the rival's 25 visits, and it found out 5 of your 14.")
}
