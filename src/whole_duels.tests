// Plays whole duels, and compares all that the player is told with the model in referee.tests.
import ./circuit { Circuit, Hour }
import ./clock { Day }
import ./duel { Duel }
import ./grove { Tree }
import ./helpers { Wish, answer_to, circuit_from, type_line }
import ./morning { map }
import ./prompts { typed_form }
import ./referee { Referee }
import ./rival
import ./session { Session, duel_of }

// Plays all eight days, and compares the whole of each reply to `go` with the referee's.
fn check_duel(seed: u32, player: fn(Duel, Day) -> Circuit) {
  var session = Session.new(seed)
  drawn = map(duel_of(session).woods.grove)
  var referee = Referee.new(duel_of(session).woods.grove)
  for day in 1..=8 {
    mine = player(duel_of(session), day)
    theirs = rival.plan(duel_of(session).notebook(:rival), day, seed)
    reply = type_line(edit session, typed_form(mine))
    promises = reply.lines().filter(line => {
      ["expect", "comes", "look", "until"].any(word => line.contains(word))
    })

    expect promises.map(line => copy line) == referee.promises(mine.stops)
    expect reply.contains("{referee.ending(mine.stops)}\n\nYour plan: ")
    expect type_line(edit session, "notes").starts_with("\n{referee.notes()}\n\nYour plan: ")
    if day > 1 {
      expect answer_to(edit session, "track") == referee.summary()
      for tree in Tree.all {
        expect answer_to(edit session, "track {tree.name}") == referee.chart(tree)
      }
    }

    var screen: List<Text> = [referee.play(mine.stops, theirs.stops)]
    if day < 8 {
      screen.extend([referee.heading(), drawn])
      if referee.has_notes() { screen.push(referee.notes()) }
      drinks = mine.stops.map(stop => "{stop.tree.name} at {stop.start}").join(", ")
      screen.push(
        "Your plan: {if drinks == "" { "rest" } else { drinks }}\nType go, or another circuit."
      )
    }

    expect type_line(edit session, "go") == "\n" + screen.join("\n\n")

    // A drink that's promised with no mark never finds the hole gone.
    for line in screen[0].lines().filter(line => line.contains("No hole")) {
      promise =
        promises.first_where(promise => promise.starts_with(line[..17])) else panic("no such stop")
      expect promise.ends_with("if it hasn't healed") or promise.ends_with("you know of none")
    }
  }

  expect session.today() is none
}

test "any player is told just what the referee saw" (seed: u32, days: [List<Wish>; 8]) {
  set_time_limit(120s)
  check_duel(seed, (_, day) => circuit_from(:player, days[day - 1]))
}

// Generated circuits seldom win, or meet the rival at one tree day after day.
test "a skilled player is told just what the referee saw" {
  check_duel(
    u32(each(0..10)),
    (duel, day) => rival.plan(duel.notebook(:player), day, duel.seed + 100),
  )
}

// Generated circuits seldom leave one hole alone for long. This player digs a tree, and then comes
// back once on some days, at any hour that fits.
test "a player who comes back now and then is told just what the referee saw" (
  seed: u32,
  tree: Tree,
  hours: [Hour?; 7],
) {
  set_time_limit(120s)
  check_duel(seed, (_, day) => {
    var circuit = Circuit.new(:player)
    if day == 1 {
      circuit.add(tree, :dig, circuit.arrival(tree.place))
    } else if hours[day - 2] is some(hour) {
      circuit.add(tree, :drink, hour) catch _ {}
    }

    circuit
  })
}
