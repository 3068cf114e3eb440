import ./circuit { Hour }
import ./grove { Tree }
import ./helpers { Wish, circuit_from, even_grove }
import ./referee { Referee }
import ./rival

fn Session.type_line(edit self, line: Str) -> Text {
  @reply(@today() else panic("the duel is over"), line)
}

// Returns the first paragraph of the reply, which leaves out any key and the prompt.
fn Session.answer_to(edit self, line: Str) -> Text {
  @type_line(line).trim_prefix("\n").cut_text("\n\n").0
}

// Plays a day with each plan.
fn after_days(seed: u32, plans: [Str]) -> Session {
  var session = Session.new(seed)
  for line in plans {
    _ = session.type_line(line)
    _ = session.type_line("go")
  }

  session
}

// The player makes the same round on days 3 and 4, and is robbed for it.
fn on_day_5() -> Session {
  after_days(2, ["dig a dig b", "dig e f d", "a b d f e", "a b d f e"])
}

// Acacia's hole was finished at 11:00 on day 1, and the rival doesn't go there.
fn on_day_3() -> Session { after_days(2, ["dig a", "rest"]) }

test "go needs a plan, and then repeats it with drinks for digs" {
  var session = Session.new(1)
  expect session.type_line("go").contains("You have no plan yet.") and session.today() == 1
  expect session.type_line("dig a dig b").contains("Your plan: dig acacia at 7, dig balsa at 12")
  expect session.type_line("go").contains("Your plan: acacia at 7, balsa at 12")
  expect session.today() == 2
}

test "plan shows the timetable of what go would follow" {
  var session = Session.new(2)
  expect session.type_line("plan").starts_with("\nYou have no plan yet.\n\nType a circuit")

  typed = session.type_line("dig a dig b")
  expect session.type_line("PLAN") == typed

  _ = session.type_line("go")
  kept = session.type_line("plan")
  expect kept.contains("07:00  Acacia  expect 16 drops") and kept == session.type_line("a b 12")

  _ = session.type_line("rest")
  expect session.type_line("plan").contains("You'd stay in your nest all day.")
}

test "a line that isn't a new plan keeps the plan and the day" {
  var session = Session.new(1)
  _ = session.type_line("dig fig")
  line = each(
    "",
    "map",
    "notes",
    "help",
    "plan",
    "track",
    "track b",
    "track oak",
    "track b f",
    "oak",
    "dig",
    "a at",
    "a at 9:30",
    "c 7",
    "dig c dig g",
  )
  reply = session.type_line(line)
  expect reply.contains("Your plan: dig fig at 8") and session.today() == 1
}

test "g by itself is refused, with or without a plan" {
  line = each("g", " G, ")
  refusal = "\nType go to follow your plan, or guava to drink there.\n\n"
  var session = Session.new(2)
  expect session.type_line(line) == "{refusal}Type a circuit, such as: dig acacia, dig balsa"

  _ = session.type_line("dig a dig b")
  expect session.type_line(line)
    .starts_with("{refusal}Your plan: dig acacia at 7, dig balsa at 12\n")
}

// The two rivals have different whims, so they take different routes through the same grove.
test "the player is told nothing about where the rival went, but by meals" (
  seeds: (u32, u32),
  days: [List<Wish>; 8],
) {
  var one = Session { duel: Duel.new(even_grove(), seeds.0) }
  var other = Session { duel: Duel.new(even_grove(), seeds.1) }
  for wishes in days {
    plan = prompts.typed_form(circuit_from(:player, wishes))
    for line in ["plan", plan, "map", "notes", "track", "track b", "track d", "go"] {
      replies = (one.type_line(line), other.type_line(line))
      if one.duel.notebook(:player) != other.duel.notebook(:player) { return }
      expect replies.0 == replies.1
    }
  }
}

// Plays all eight days, and compares the whole of each reply to `go` with the referee's.
fn check_duel(seed: u32, player: fn(Duel, Day) -> Circuit) {
  var session = Session.new(seed)
  drawn = map(session.duel.woods.grove)
  var referee = Referee.new(session.duel.woods.grove)
  for day in 1..=8 {
    mine = player(session.duel, day)
    theirs = rival.plan(session.duel.notebook(:rival), day, seed)
    reply = session.type_line(prompts.typed_form(mine))
    promises = reply.lines().filter(line => {
      ["expect", "comes", "look", "until"].any(word => line.contains(word))
    })

    expect promises.map(line => copy line) == referee.promises(mine.stops)
    expect reply.contains("{referee.ending(mine.stops)}\n\nYour plan: ")
    expect session.type_line("notes").starts_with("\n{referee.notes()}\n\nYour plan: ")
    if day > 1 {
      expect session.answer_to("track") == referee.summary()
      for tree in Tree.all {
        expect session.answer_to("track {tree.name}") == referee.chart(tree)
      }
    }

    var screen: List<Text> = [referee.play(mine.stops, theirs.stops)]
    if day < 8 {
      screen.extend([referee.heading(), drawn])
      if referee.has_notes() { screen.push(referee.notes()) }
      drinks = mine.stops.map(stop => "{stop.tree.name} at {stop.start}").join(", ")
      screen.push(
        "Your plan: {if drinks == "" { "rest" } else { drinks }}\nType go, or another circuit."
      )
    }

    expect session.type_line("go") == "\n" + screen.join("\n\n")

    // A drink that's promised with no mark never finds the hole gone.
    for line in screen[0].lines().filter(line => line.contains("No hole")) {
      promise =
        promises.first_where(promise => promise.starts_with(line[..17])) else panic("no such stop")
      expect promise.ends_with("if it hasn't healed") or promise.ends_with("you know of none")
    }
  }

  expect session.today() is none
}

test "any player is told just what the referee saw" (seed: u32, days: [List<Wish>; 8]) {
  set_time_limit(120s)
  check_duel(seed, (_, day) => circuit_from(:player, days[day - 1]))
}

// Generated circuits seldom win, or meet the rival at one tree day after day.
test "a skilled player is told just what the referee saw" {
  check_duel(
    u32(each(0..10)),
    (duel, day) => rival.plan(duel.notebook(:player), day, duel.seed + 100),
  )
}

// Generated circuits seldom leave one hole alone for long. This player digs a tree, and then comes
// back once on some days, at any hour that fits.
test "a player who comes back now and then is told just what the referee saw" (
  seed: u32,
  tree: Tree,
  hours: [Hour?; 7],
) {
  set_time_limit(120s)
  check_duel(seed, (_, day) => {
    var circuit = Circuit.new(:player)
    if day == 1 {
      circuit.add(tree, :dig, circuit.arrival(tree.place))
    } else if hours[day - 2] is some(hour) {
      circuit.add(tree, :drink, hour) catch _ {}
    }

    circuit
  })
}

test "the opening and the map command show the duel's own grove" (seed: u32) {
  var session = Session.new(seed)
  drawn = map(session.duel.woods.grove)
  expect session.opening().contains("=== Day 1 of 8. You've drunk 0 drops. ===\n\n{drawn}\n\n")
  expect session.type_line("map") == "\n{drawn}\n\nType a circuit, such as: dig acacia, dig balsa"
}

test "there are no tracks on day 1, but a bad line is still refused" {
  var session = Session.new(2)
  expect session.answer_to(each("track", "track b")) == "You have no tracks yet."
  expect session.answer_to("track oak").starts_with("\"oak\" isn't a tree.")
  expect session.answer_to("track b f") == "Track one tree at a time."
}

test "track charts a tree day by day" {
  var session = on_day_5()
  expect session.answer_to("track balsa") == """
      Balsa  07:30 08:30 09:30 10:30 11:30 12:30 13:30 14:30 15:30 16:30 17:30
      Day 1      .     .     .     .     .     .     .     .     .     ?     .
      Day 2      .     ?     ?     ?     ?     ?     ?     ?     X     .     .
      Day 3      .     .     ?     ?     ?     ?     ?     ?     ?     ?     .
      Day 4      .     X     ?     ?     ?     ?     ?     ?     ?     ?     .
    """
  expect session.answer_to("TRACK D") == """
      Dragon 07:30 08:30 09:30 10:30 11:30 12:30 13:30 14:30 15:30 16:30 17:30
      Day 1      ?     ?     ?     ?     ?     ?     ?     ?     ?     ?     ?
      Day 2      ?     ?     ?     ?     ?     ?     X     .     .     .     .
      Day 3      .     .     .     .     ?     ?     ?     ?     ?     ?     ?
      Day 4      ?     ?     ?     X     ?     ?     ?     ?     ?     ?     ?
    """
  expect session.type_line("track d")
    .contains("?\n\n  X the rival drank or ended a dig    . it didn't    ? no telling\n\n")
}

test "track alone sums up the last three days" {
  var session = on_day_5()
  expect session.type_line("track").trim_prefix("\n").cut_text("\n\nYour plan").0 == """
      Tree   07:30 08:30 09:30 10:30 11:30 12:30 13:30 14:30 15:30 16:30 17:30
      Acacia     .     .    .?    .?    .?    .?    .?    .?    .?     .     .
      Balsa      .   1/2     ?     ?     ?     ?     ?     ?   1/1    .?     .
      Cedar      ?     ?     ?     ?     ?     ?     ?     ?     ?     ?     ?
      Dragon    .?    .?    .?   1/2     ?     ?   1/1    .?    .?    .?    .?
      Ebony      .     .   1/3     .    .?    .?    .?    .?    .?     .     .
      Fig        .    .?    .?    .?   1/2   1/2     ?     ?     ?     ?     .
      Guava      ?     ?     ?     ?     ?     ?     ?     ?     ?     ?     ?

      Of the last 3 days:
      1/2  the rival came on 1 of the 2 when you can tell
        .  it came on none
       .?  it stayed away on some, and you can't tell on the rest
        ?  you can't tell on any
    """
}

// The rival was at Balsa at 16:30 on day 1, which no meal of the player's showed.
test "track alone has no plain dot where a recent day is unknown" {
  var session = after_days(2, ["dig a dig b", "dig e f d", "a b d f e"])
  expect session.answer_to("track") == """
      Tree   07:30 08:30 09:30 10:30 11:30 12:30 13:30 14:30 15:30 16:30 17:30
      Acacia     .     .    .?    .?    .?    .?    .?    .?    .?     .     .
      Balsa      .    .?    .?    .?    .?    .?    .?    .?   1/2    .?     .
      Cedar      ?     ?     ?     ?     ?     ?     ?     ?     ?     ?     ?
      Dragon    .?    .?    .?    .?     ?     ?   1/1    .?    .?    .?    .?
      Ebony      .     .   1/3     .    .?    .?    .?    .?    .?     .     .
      Fig        .    .?    .?    .?   1/3    .?    .?    .?    .?    .?     .
      Guava      ?     ?     ?     ?     ?     ?     ?     ?     ?     ?     ?
    """
}

test "track alone has no mixed cell while only one day is recent" {
  var session = after_days(2, ["dig a dig b"])
  summary = session.answer_to("track")
  expect not summary.contains(".?")
  expect summary.lines()[2]
    == "  Balsa      .     .     .     .     .     .     .     .     .     ?     ."
}

test "a timetable warns of the rival's recent visits" {
  var session = on_day_5()
  expect session.answer_to("plan") == """
      07:00  Acacia  expect 24 drops
      09:00  Balsa   expect 100 drops
                     only 5 if the rival comes at 08:30, as on day 4
      11:00  Dragon  expect 90 drops
                     only 5 if the rival comes at 10:30, as on day 4
      13:00  Fig     expect 100 drops
                     only 5 if the rival comes at 12:30, as on day 4
      15:00  Ebony   expect 48 drops
                     only 22 if the rival comes at 09:30, as on day 3
      17:00  home
      You repeat 5 of yesterday's visits. The rival may have noticed.
    """
  expect session.answer_to("d at 11, d at 13, b at 15") == """
      11:00  Dragon  expect 90 drops
                     only 5 if the rival comes at 10:30, as on day 4
      13:00  Dragon  expect 20 drops
                     just ahead if the rival comes at 13:30, as on day 2
      15:00  Balsa   expect 100 drops
                     only 65 if the rival comes at 08:30, as on day 4
                     just ahead if the rival comes at 15:30, as on day 2
      18:00  home
      You repeat 1 of yesterday's visits. The rival may have noticed.
    """
}

test "a timetable forgets the days that are no longer recent" {
  var session = on_day_5()
  for line in ["rest", "go", "go"] { _ = session.type_line(line) }
  expect session.answer_to("d at 14") == """
      14:00  Dragon  expect 90 drops, if it hasn't healed
                     only 35 if the rival comes at 10:30, as on day 4
      16:00  home
    """
}

test "the replay counts the visits that each marmoset found out" {
  var session = on_day_5()
  expect session.closing()
    .contains("You found out 7 of the rival's 13 visits, and it found out 5 of your 14.")

  for line in ["rest", "go", "go", "d at 14", "quit"] { _ = session.type_line(line) }
  expect session.closing()
    .contains("You found out 7 of the rival's 25 visits, and it found out 5 of your 14.")
}

test "the help and the charts fit in 80 columns" {
  var session = on_day_5()
  expect session.type_line(each("help", "track", "track d")).lines().all(line => line.size <= 80)
}

test "a drink exactly two days later is in time" {
  var session = on_day_3()
  expect session.answer_to("a at 11") == "  11:00  Acacia  expect 28 drops\n  13:00  home"
  expect session.answer_to("go")
    == "How day 3 went:\n  11:00  Acacia  28 drops. It's full, so no telling who came."
}

test "a drink an hour too late finds the hole healed, and the player then knows of none" {
  var session = on_day_3()
  expect session.answer_to("a at 12")
    == "  12:00  Acacia  expect 28 drops, if it hasn't healed\n  14:00  home"
  report = session.type_line("go")
  expect report.starts_with("\nHow day 3 went:\n  12:00  Acacia  No hole. It has healed over.\n\n")
  expect report.contains("\n  Acacia  day 3 12:00, no hole\n")

  expect session.answer_to("plan")
    == "  12:00  Acacia  look for a hole, though you know of none\n  14:00  home"
  expect session.answer_to("go") == "How day 4 went:\n  12:00  Acacia  No hole."

  _ = session.type_line("quit")
  closing = session.closing()
  expect closing.lines().filter(line => line.contains(" A- ")).map(line => copy line[..9])
    == ["Day 3 you", "Day 4 you"]
  expect closing.contains("You drank 0 drops")
}

test "a plan's drink keeps the hole open only if it's in time" {
  var session = on_day_3()
  expect session.answer_to("a at 11, a at 14") == """
      11:00  Acacia  expect 28 drops
      14:00  Acacia  expect 6 drops
      16:00  home
    """
  expect session.answer_to("a at 12, a at 14") == """
      12:00  Acacia  expect 28 drops, if it hasn't healed
      14:00  Acacia  expect 4 drops, if it hasn't healed
      16:00  home
    """
  expect session.answer_to("a at 12, dig a") == """
      12:00  Acacia  expect 28 drops, if it hasn't healed
      13:00  Acacia  dig until 17:00, in case it has healed
      18:00  home
    """
}

test "a dig goes by its end, and the new hole starts empty" {
  var session = on_day_3()
  expect session.answer_to("dig a at 7")
    == "  07:00  Acacia  dig until 11:00, though there's a hole already\n  12:00  home"
  expect session.answer_to("dig a at 8, a at 14") == """
      08:00  Acacia  dig until 12:00, in case it has healed
      14:00  Acacia  expect 4 drops
      16:00  home
    """
  expect session.answer_to("go") == """
    How day 3 went:
      12:00  Acacia  Your hole is dug, and begins to fill.
      14:00  Acacia  4 drops, untouched since your last visit.
    """
}

test "the rival's drinks keep the player's hole open" {
  var session = after_days(2, ["dig a dig b", "rest", "rest", "rest"])
  expect session.answer_to("b at 9")
    .starts_with("  09:00  Balsa   expect 100 drops, if it hasn't healed\n")

  report = session.type_line("go")
  expect report.contains("Only 65 of 100 drops! The rival was here at 14:30 yesterday.")
  expect report.contains("You've drunk 65 drops.")
}

// Plays a day with each plan, and returns the last line of the last evening's report.
fn last_report(plans: [Str]) -> Text {
  var session = after_days(2, plans[..plans.size - 1])
  _ = session.type_line(plans[plans.size - 1])
  session.answer_to("go").cut_last('\n').1 else panic("the player stayed home")
}

// Acacia takes 14 hours to fill.
test "a full hole is untouched if its sap has been gathering since the player emptied it" {
  expect last_report(["dig a", "a at 13"])
    == "  13:00  Acacia  28 drops, untouched since your last visit."
  expect last_report(["dig a", "a at 14"])
    == "  14:00  Acacia  28 drops. It's full, so no telling who came."
}

// The rival can be at Acacia only from 09:30 to 15:30.
test "a full hole is untouched if the rival couldn't get there before its sap began to gather" {
  expect last_report(["dig a", "a at 16", "rest", "a at 11"])
    == "  11:00  Acacia  28 drops, untouched since your last visit."
  expect last_report(["dig a", "a at 16", "rest", "a at 12"])
    == "  12:00  Acacia  28 drops. It's full, so no telling who came."
}

test "a full hole after more than two days shows that the rival came, but dates no visit" {
  var session = after_days(2, ["dig a dig b", "rest", "rest"])
  _ = session.type_line("b at 14")
  expect session.answer_to("go") == """
    How day 4 went:
      14:00  Balsa   100 drops. It's full, but the rival has been here since you.
    """
  expect session.answer_to("notes").lines()[2] == "  Balsa   day 4 14:00"
  expect not session.answer_to("track b").contains("X")
  expect session.closing().contains("You found out 0 of the rival's")
}

test "the rival's holes heal too" {
  session = after_days(1, ["rest", "rest", "rest"])
  expect session.closing().lines().filter(line => line.starts_with("      rival")) == [
    "      rival    C~~dig~~~~~~~~~~~~~~~~~       B~~dig~~~~~~~~~~~~~~~~~          0",
    "      rival          F~~dig~~~~~~~~~~~~~~~~~       D-          B90           90",
    "      rival    D~~dig~~~~~~~~~~~~~~~~~       B90   B10   B10         C-     110",
  ]
}

test "a drink that starts as its dig ends finds nothing yet" {
  var session = Session.new(2)
  expect session.answer_to("dig a a") == """
      07:00  Acacia  dig until 11:00
      11:00  Acacia  expect 0 drops
      13:00  home
    """
  expect session.answer_to("go") == """
    How day 1 went:
      11:00  Acacia  Your hole is dug, and begins to fill.
      11:00  Acacia  0 drops, untouched since your last visit.
    """
  expect session.type_line("plan").contains("\nYour plan: acacia at 7, acacia at 11\n")
}

test "no sap gathers at night" {
  expect last_report(["dig a at 13", "a at 7"])
    == "  07:00  Acacia  4 drops, untouched since your last visit."
}

test "a dig ends in a drink from a hole that the player didn't know of" {
  expect last_report(["rest", "dig d"])
    == "  11:00  Dragon  The rival's hole! 35 drops, so it was here at 07:30."
  expect after_days(2, ["rest", "dig d"]).closing().contains("Day 2 you   D~~dig~~~~~~~~~~~~~~35* ")
}

test "the rival comes just ahead once, and leaves one drop" {
  var session = after_days(159, ["dig a", "a at 13", "a at 13"])
  _ = session.type_line("a at 13")
  expect session.answer_to("go")
    == "How day 4 went:\n  13:00  Acacia  Only 1 of 16 drops! The rival drank at 12:30."

  _ = session.type_line("quit")
  expect session.closing().contains("\nThe rival drank 748 drops, and came just ahead 1 time.\n")
}

test "a refusal says what's wrong, and keeps the plan" {
  (line, refusal) = each(
    ("a 16 g", "That doesn't fit in the day: after Guava you'd be 7 hours late home."),
    ("a 13 g 14", "That doesn't fit in the day: you can't reach Guava before dusk."),
    ("go go", `"go" isn't a tree. Type help to see how to plan a circuit.`),
    ("Rest A", `"rest" isn't a tree. Type help to see how to plan a circuit.`),
    ("a 9am", `"9am" won't do. You move on the hour, as in "at 9" or "at 14:00".`),
  )

  var session = Session.new(2)
  _ = session.type_line("dig a")
  expect session.type_line(line)
    == "\n{refusal}\n\nYour plan: dig acacia at 7\nType go, or another circuit."
}
