// Reconstructs the other marmoset's daily habits from a notebook's clues.
//
// A small meal shows that the other drank at one time. Every meal also shows that it stayed away
// while that sap was gathering. Recent days count for more, so a habit that's dropped is forgotten.
import ./circuit { Action, dawn, dusk }
import ./clock { Day, Tick, day_of, tick_at, ticks_per_day }
import ./grove { Marmoset, Tree, travel_hours }
import ./meals { read_clue }
import ./notebook { Notebook }

// How much a clue counts, compared with one from a day later.
const daily_fade = 0.5

// How much the first guess counts, compared with a clue from yesterday.
const guess_weight = 0.2

// Of the times that one tree was watched at one time of day, how often the other drank there.
data Tally { watched: F64 = 0.0, seen: F64 = 0.0 }

pub type Habits { other: Marmoset, tallies: Map<(Tree, Int), Tally> }

pub fn Habits.learn(notebook: Notebook, today: Day) -> Habits {
  var habits = Habits { other: notebook.who.other(), tallies: Map() }
  for index, visit in notebook.visits {
    clue = read_clue(notebook, index) else continue
    for tick in visit.at - visit.gathering_ticks(notebook.grove) + 1..visit.at {
      habits.watch(visit.tree, tick, today, was_seen: false)
    }

    if clue is :other_came_at(tick) { habits.watch(visit.tree, tick, today, was_seen: true) }
  }

  habits
}

fn Habits.watch(edit self, tree: Tree, tick: Tick, today: Day, was_seen: Bool) {
  weight = daily_fade.pow(F64(today - 1 - day_of(tick)))
  edit tally = @tallies.get_or_insert((tree, tick % ticks_per_day), Tally {})
  tally.watched += weight
  if was_seen { tally.seen += weight }
}

// Returns the chance that the other marmoset drinks from a tree at this time of day.
pub fn Habits.chance(self, tree: Tree, tick: Int) -> F64 {
  slot = tick % ticks_per_day
  tally = @tallies.get((tree, slot)) else Tally {}
  (tally.seen + guess_weight * first_guess(@other, tree, slot)) / (tally.watched + guess_weight)
}

// With no clues, any time that it could make is as likely as another, and near trees are likelier.
fn first_guess(other: Marmoset, tree: Tree, slot: Int) -> F64 {
  distance = travel_hours(other.nest, tree.place)
  first = tick_at(other, 1, dawn + distance)
  last = tick_at(other, 1, dusk - distance - Action.drink.hours)
  if slot < first or slot > last or (slot - first) % 2 != 0 { return 0.0 }

  visits_per_day = 1.0 / F64(distance)
  visits_per_day / F64((last - first) / 2 + 1)
}
