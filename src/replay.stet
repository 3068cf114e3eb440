// The final replay, which exposes both routes on one timeline.
import ./circuit { Action, dawn, dusk }
import ./clock { Day, day_of, last_day, tick_at }
import ./duel { Duel, lead_in }
import ./grove { Marmoset }
import ./meals { sightings }
import ./notebook { Notebook }
import ./woods { Visit, Woods }
import ./wording { drops }

const label_width = 12
const tick_width = 3

// Nobody can be at a tree in the day's first hour or its last.
const first_hour = dawn + 1
const timeline_width = tick_width * (2 * (dusk - 1 - first_hour) + 1)

pub fn replay(duel: Duel) -> Text {
  if duel.days_played == 0 { return "You leave before the first dawn." }

  var lines: List<Text> = ["=== The replay ===", "", ruler()]
  for day in 1..=duel.days_played {
    lines.push("Day {day} you".pad_end(label_width) + route(duel.woods, :player, day))
    lines.push("      rival".pad_end(label_width) + route(duel.woods, :rival, day))
    lines.push("")
  }

  lines.push(legend)
  lines.push("")
  lines.push(verdict(duel))
  lines.join("\n")
}

const legend = """
  B40 is a drink of 40 drops at Balsa, B- found no hole, and B~~dig~~ is a dig.
  ! came just ahead of the other    * was given away by the other's small meal
  """

fn ruler() -> Text {
  var hours = ""
  for hour in first_hour..dusk - 1 { hours.add("{hour.zero_pad(2)}h".pad_end(2 * tick_width)) }
  " ".repeat(label_width) + hours.pad_end(timeline_width - 1) + "drops"
}

// Draws each of a day's stops where it starts, and ends with the day's total.
fn route(woods: Woods, who: Marmoset, day: Day) -> Text {
  var line = "", total = 0
  for visit in Notebook.of(woods, who).visits {
    if day_of(visit.at) != day { continue }
    start = if visit.action is :dig { visit.at - 2 * Action.dig.hours } else { visit.at }
    line =
      line.pad_end(tick_width * (start - tick_at(:player, day, first_hour))) + cell(woods, visit)
    total += visit.drops()
  }

  line.pad_end(timeline_width) + "{total}".pad_start(4)
}

fn cell(woods: Woods, visit: Visit) -> Text {
  result = match visit.found {
    :no_hole => "-"
    :new_hole => ""
    :sap(amount) => "{amount}"
  }

  ending = result + mark(woods, visit)
  width = 2 * Action.dig.hours * tick_width - 1
  match visit.action {
    :drink => visit.tree.title[..1] + ending
    :dig => "{visit.tree.title[..1]}~~dig".pad_end(width - ending.size, '~') + ending
  }
}

fn mark(woods: Woods, visit: Visit) -> Text {
  if is_just_ahead(woods, visit) { return "!" }
  if is_found_out(woods, visit) { "*" } else { "" }
}

// One of the other marmoset's meals dates this visit.
fn is_found_out(woods: Woods, visit: Visit) -> Bool {
  sightings(Notebook.of(woods, visit.who.other()), visit.tree).has(visit.at)
}

// Only the other marmoset acts on the next tick.
fn is_just_ahead(woods: Woods, visit: Visit) -> Bool {
  visit.drops() > 0
    and woods.visits.any(next => next.tree == visit.tree and next.at == visit.at + 1)
}

fn verdict(duel: Duel) -> Text {
  """
    You {record(duel.woods, :player)}.
    The rival {record(duel.woods, :rival)}.
    {discoveries(duel.woods)}
    {outcome(duel)}
    To play this grove again, use --seed {duel.seed}.
    """
}

fn discoveries(woods: Woods) -> Text {
  (its_found, its_visits) = exposure(woods, :rival)
  (my_found, my_visits) = exposure(woods, :player)
  "You found out {its_found} of the rival's {its_visits} visits, and it found out {my_found} of your {my_visits}."
}

// Returns how many of a marmoset's visits were found out, and how many it made. A look that found
// no hole doesn't count.
fn exposure(woods: Woods, who: Marmoset) -> (Int, Int) {
  visits = woods.visits.filter(visit => visit.who == who and visit.found is not :no_hole)
  (visits.count(visit => is_found_out(woods, visit)), visits.size)
}

fn outcome(duel: Duel) -> Text {
  // Whoever drank more wins, equal scores are a draw, and a duel that's left early has no winner.
  spec lead = lead_in(duel.woods.visits)
  spec is_finished = duel.days_played == 8
  claim result.starts_with("You win") == (is_finished and lead > 0)
  claim result.starts_with("The rival wins") == (is_finished and lead < 0)
  claim result.starts_with("It's a draw") == (is_finished and lead == 0)

  match (duel.leader(), duel.days_played == last_day) {
    (some(:player), true) => "You win! The rival is left wondering who drank its sap."
    (some(:rival), true) => "The rival wins. Now you know who drank your sap."
    (none, true) => "It's a draw."
    (some(:player), false) => "You leave early, while you're ahead."
    (some(:rival), false) => "You leave early, with the rival ahead."
    (none, false) => "You leave early, with the scores level."
  }
}

fn record(woods: Woods, who: Marmoset) -> Text {
  notebook = Notebook.of(woods, who)
  ambushes = notebook.visits.count(visit => is_just_ahead(woods, visit))
  "drank {drops(notebook.total())}, and came just ahead {ambushes.with_noun("time", "times")}"
}
