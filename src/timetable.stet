// A plan's timetable. It all comes from the player's own notebook and circuit.
import ./circuit { Circuit, Stop }
import ./clock { Day, Tick, day_of, hour_text, sap_tick, ticks_per_day, time_of_day }
import ./grove { Tree }
import ./meals { sightings }
import ./notebook { Notebook }
import ./tracks { first_recent_day }
import ./woods { gathered, has_healed }
import ./wording { drops, stop_line }

// Shows what a plan would bring if the rival stayed away, or came when it has lately.
pub fn timetable(notebook: Notebook, day: Day, circuit: Circuit) -> Text {
  if circuit.stops.is_empty() { return "  You'd stay in your nest all day." }

  var lines = List<Text>(), emptied = Map<Tree, Tick>()
  var kept_open = Map<Tree, Tick>()  // This leaves out the drinks that may find the hole healed.
  for stop in circuit.stops {
    at = sap_tick(:player, day, stop)
    known: Tick? = if notebook.knowledge(stop.tree) is :hole(mine) { mine } else { none }
    last = emptied.get(stop.tree) else known
    may_have_healed = (kept_open.get(stop.tree) else known) is some(open) and has_healed(open, at)
    outlook = match (stop.action, last) {
      (:drink, some(then)) => {
        meal = drops(gathered(notebook.grove.flow(stop.tree), at - then))
        if may_have_healed { "expect {meal}, if it hasn't healed" } else { "expect {meal}" }
      }
      (:drink, none) => "look for a hole, though you know of none"
      (:dig, _) if may_have_healed => "dig until {hour_text(stop.end())}, in case it has healed"
      (:dig, some(_)) => "dig until {hour_text(stop.end())}, though there's a hole already"
      (:dig, none) => "dig until {hour_text(stop.end())}"
    }

    if stop.action is :dig or last is not none { emptied[stop.tree] = at }
    if stop.action is :dig or (last is not none and not may_have_healed) {
      kept_open[stop.tree] = at
    }

    lines.push(stop_line(hour_text(stop.start), stop.tree, outlook))
    if stop.action is :drink and last is some(then) {
      lines.append(warnings(notebook, day, stop, then))
    }
  }

  lines.push("  {hour_text(circuit.arrival(circuit.who.nest))}  home")
  repeats = circuit.stops.count(stop => is_repeat(notebook, day, stop))
  if repeats > 0 {
    lines.push("  You repeat {repeats} of yesterday's visits. The rival may have noticed.")
  }

  lines.join("\n")
}

// The stop is a drink where the player drank, or ended a dig, at the same time yesterday.
fn is_repeat(notebook: Notebook, day: Day, stop: Stop) -> Bool {
  yesterday = sap_tick(:player, day, stop) - ticks_per_day
  stop.action is :drink
    and notebook.visits.any(visit => visit.at == yesterday and visit.empties(stop.tree))
}

// `emptied` is when the player will last have emptied the hole before this drink.
fn warnings(notebook: Notebook, day: Day, drink: Stop, emptied: Tick) -> List<Text> {
  at = sap_tick(:player, day, drink)
  flow = notebook.grove.flow(drink.tree)
  recent = threats(notebook, drink.tree, day)

  var lines = List<Text>()
  if recent.last_where(threat => threat.at < at) is some(robbery) {
    left = gathered(flow, at - robbery.at)
    if left < gathered(flow, at - emptied) { lines.push(warning_line("only {left}", robbery)) }
  }

  if recent.last_where(threat => threat.at == at + 1) is some(next) {
    lines.push(warning_line("just ahead", next))
  }

  lines
}

// It lines up with the text of the stop's own line.
fn warning_line(outcome: Str, threat: Threat) -> Text {
  "{" ".repeat(17)}{outcome} if the rival comes at {time_of_day(threat.at)}, as on day {threat.seen_on}"
}

// `at` is the same time of day, but today.
data Threat { at: Tick, seen_on: Int }

// Returns the other marmoset's known visits to a tree on recent days, as times of today. They're in
// order of time, and then of day.
fn threats(notebook: Notebook, tree: Tree, today: Day) -> List<Threat> {
  recent = sightings(notebook, tree).filter(then => day_of(then) >= first_recent_day(today))
  moved = recent.map(then => {
    Threat { at: then + (today - day_of(then)) * ticks_per_day, seen_on: day_of(then) }
  })

  moved.sorted_by(threat => (threat.at, threat.seen_on))
}
