// What the player reads during a duel. It all comes from the player's own notebook and circuit, so
// none of it can give the rival away.
import unicode
import ./circuit { Action, Circuit, Stop, dawn, dusk }
import ./clock { Day, Tick, day_of, hour_text, last_day, sap_tick, ticks_per_day, time_of_day }
import ./grove { Grove, Tree }
import ./meals { read_visit, sightings }
import ./notebook { Notebook }
import ./tracks { Threat, threats }
import ./woods { days_to_heal, gathered, has_healed }

pub fn help() -> Text {
  """
    You and a rival marmoset share seven trees, and never see each other. Whoever
    drinks more sap in {last_day} days wins.

    Each day you plan a circuit, from your nest at {hour_text(dawn)} and home by {hour_text(dusk)}.
    A branch takes 1 hour, a drink {Action.drink.hours} hour, and digging a tree's hole {Action.dig.hours} hours.
    A hole fills at its tree's rate, in daylight only. Either of you can empty it.
    Left alone for more than {days_to_heal} days, a hole heals over and its sap is lost.

    You move on the hour, and the rival on the half hour. A small meal tells you
    when it came, so try to get there just ahead of it. It's doing the same to you.

      dig acacia, dig balsa   plan a circuit: dig these trees, in this order
      dig e f at 13 d         first letters will do. A tree by itself is a drink,
                              and "at" waits for that hour
      rest                    plan to stay in your nest
      plan                    see your plan's timetable again
      go                      follow your plan
      track balsa             chart when the rival came to a tree, day by day
      track                   sum up the last 3 days, for all the trees
      map, notes, help, quit
    """
}

pub fn map(grove: Grove) -> Text {
  branches = "       |               |               |"
  [
    "    Acacia --------- Balsa --------- Cedar",
    flow_row(grove, [:acacia, :balsa, :cedar]),
    branches,
    "   YOUR NEST ------ Dragon ------ RIVAL'S NEST",
    "       |        {flow_label(grove, :dragon)}       |",
    branches,
    "     Ebony ---------- Fig ---------- Guava",
    flow_row(grove, [:ebony, :fig, :guava]),
  ].join("\n")
}

fn flow_row(grove: Grove, trees: [Tree]) -> Text {
  trees.map(tree => flow_label(grove, tree)).join("").trim_end()
}

// Returns a cell that's as wide as a column of the map.
fn flow_label(grove: Grove, tree: Tree) -> Text {
  flow = grove.flow(tree)
  "{"{flow.per_hour()}".pad_start(3)}/h, max {flow.capacity}".pad_end(16)
}

pub fn morning(notebook: Notebook, day: Day) -> Text {
  heading = "=== Day {day} of {last_day}. You've drunk {drops(notebook.total())}. ==="
  if notebook.visits.is_empty() { return "{heading}\n\n{map(notebook.grove)}" }
  "{heading}\n\n{map(notebook.grove)}\n\n{notes(notebook)}"
}

// Sums up what the player knows about each tree.
pub fn notes(notebook: Notebook) -> Text {
  var rows: List<List<Text>> = [["Tree", "Your last visit", "The rival's latest known visits"]]
  for tree in Tree.all {
    last_visit: Text = match notebook.knowledge(tree) {
      :never_visited => "never"
      :no_hole(seen) => "{date(seen)}, no hole"
      :hole(emptied) => date(emptied)
    }

    latest_sightings = sightings(notebook, tree).last_items(3).map(at => date(at))
    rows.push([tree.title, last_visit, latest_sightings.join(", ")])
  }

  unicode.format_table(rows, []).lines().map(line => "  {line}").join("\n")
}

fn date(tick: Tick) -> Text { "day {day_of(tick)} {time_of_day(tick)}" }

pub fn prompt(plan: read Circuit?) -> Text {
  circuit = plan else return "Type a circuit, such as: dig acacia, dig balsa"
  "Your plan: {typed_form(circuit)}\nType go, or another circuit."
}

// Returns a line that would plan this circuit.
pub fn typed_form(circuit: Circuit) -> Text {
  if circuit.stops.is_empty() { return "rest" }

  stops = circuit.stops.map(stop => {
    "{if stop.action is :dig { "dig " } else { "" }}{stop.tree.name} at {stop.start}"
  })

  stops.join(", ")
}

// Shows what a plan would bring if the rival stayed away, or came when it has lately.
pub fn timetable(notebook: Notebook, day: Day, circuit: Circuit) -> Text {
  if circuit.stops.is_empty() { return "  You'd stay in your nest all day." }

  var lines = List<Text>(), emptied = Map<Tree, Tick>()
  var kept_open = Map<Tree, Tick>()  // This leaves out the drinks that may find the hole healed.
  for stop in circuit.stops {
    at = sap_tick(:player, day, stop)
    known: Tick? = if notebook.knowledge(stop.tree) is :hole(mine) { mine } else { none }
    last = emptied.get(stop.tree) else known
    may_have_healed = (kept_open.get(stop.tree) else known) is some(open) and has_healed(open, at)
    outlook = match (stop.action, last) {
      (:drink, some(then)) => {
        meal = drops(gathered(notebook.grove.flow(stop.tree), at - then))
        if may_have_healed { "expect {meal}, if it hasn't healed" } else { "expect {meal}" }
      }
      (:drink, none) => "look for a hole, though you know of none"
      (:dig, _) if may_have_healed => "dig until {hour_text(stop.end())}, in case it has healed"
      (:dig, some(_)) => "dig until {hour_text(stop.end())}, though there's a hole already"
      (:dig, none) => "dig until {hour_text(stop.end())}"
    }

    if stop.action is :dig or last is not none { emptied[stop.tree] = at }
    if stop.action is :dig or (last is not none and not may_have_healed) {
      kept_open[stop.tree] = at
    }

    lines.push(stop_line(hour_text(stop.start), stop.tree, outlook))
    if stop.action is :drink and last is some(then) {
      lines.append(warnings(notebook, day, stop, then))
    }
  }

  lines.push("  {hour_text(circuit.arrival(circuit.who.nest))}  home")
  repeats = circuit.stops.count(stop => is_repeat(notebook, day, stop))
  if repeats > 0 {
    lines.push("  You repeat {repeats} of yesterday's visits. The rival may have noticed.")
  }

  lines.join("\n")
}

// The stop is a drink where the player drank, or ended a dig, at the same time yesterday.
fn is_repeat(notebook: Notebook, day: Day, stop: Stop) -> Bool {
  yesterday = sap_tick(:player, day, stop) - ticks_per_day
  stop.action is :drink
    and notebook.visits.any(visit => visit.at == yesterday and visit.empties(stop.tree))
}

// `emptied` is when the player will last have emptied the hole before this drink.
fn warnings(notebook: Notebook, day: Day, drink: Stop, emptied: Tick) -> List<Text> {
  at = sap_tick(:player, day, drink)
  flow = notebook.grove.flow(drink.tree)
  recent = threats(notebook, drink.tree, day)

  var lines = List<Text>()
  if recent.last_where(threat => threat.at < at) is some(robbery) {
    left = gathered(flow, at - robbery.at)
    if left < gathered(flow, at - emptied) { lines.push(warning_line("only {left}", robbery)) }
  }

  if recent.last_where(threat => threat.at == at + 1) is some(next) {
    lines.push(warning_line("just ahead", next))
  }

  lines
}

// It lines up with the text of the stop's own line.
fn warning_line(outcome: Str, threat: Threat) -> Text {
  "{" ".repeat(17)}{outcome} if the rival comes at {time_of_day(threat.at)}, as on day {threat.seen_on}"
}

// Tells what the player found on a day, and what that gives away.
pub fn evening(notebook: Notebook, day: Day) -> Text {
  var lines = List<Text>()
  for index, visit in notebook.visits {
    if day_of(visit.at) != day { continue }
    lines.push(stop_line(time_of_day(visit.at), visit.tree, finding(notebook, index)))
  }

  if lines.is_empty() { return "You doze in your nest all day." }
  "How day {day} went:\n{lines.join("\n")}"
}

fn finding(notebook: Notebook, index: Size) -> Text {
  visit = notebook.visits[index]
  meal = drops(visit.drops())
  match read_visit(notebook, index) {
    :no_hole => "No hole."
    :healed => "No hole. It has healed over."
    :new_hole => "Your hole is dug, and begins to fill."
    :untouched => "{meal}, untouched since your last visit."
    :other_drank(then, expected) =>
      "Only {visit.drops()} of {expected} drops! The rival drank {moment(then, visit.at)}."
    :other_was_here(then, expected) =>
      "Only {visit.drops()} of {expected} drops! The rival was here {moment(then, visit.at)}."
    :others_hole(then) => "The rival's hole! {meal}, so it was here {moment(then, visit.at)}."
    :full_others_hole => "The rival has dug here! {meal}, a full hole."
    :full_kept_open => "{meal}. It's full, but the rival has been here since you."
    :full_no_telling => "{meal}. It's full, so no telling who came."
  }
}

// A hole fills within 16 hours of daylight, so a clue can be as old as the day before yesterday.
fn moment(then: Tick, now: Tick) -> Text {
  match day_of(now) - day_of(then) {
    0 => "at {time_of_day(then)}"
    1 => "at {time_of_day(then)} yesterday"
    else => "at {time_of_day(then)} on day {day_of(then)}"
  }
}

fn stop_line(time: Str, tree: Tree, text: Str) -> Text {
  "  {time}  {tree.title.pad_end(6)}  {text}"
}

pub fn drops(count: Int) -> Text { count.with_noun("drop", "drops") }
