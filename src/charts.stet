// Draws the rival's tracks. It all comes from the player's own notebook.
import ./circuit { Hour, dawn, dusk }
import ./clock { Day, tick_at, time_of_day }
import ./duel { Duel }
import ./grove { Tree }
import ./history { other_emptied_at }
import ./notebook { Notebook }
import ./tracks { Mark, first_recent_day, mark, marks_are_true, recent_days }

const no_tracks = "You have no tracks yet."
const column_width = 6

// The cell of a summary for some days with a dot, and the rest unknown.
const partly_known: Text = Mark.stayed_away.symbol + Mark.unknown.symbol

const chart_key: Text = [
  "  {Mark.came.symbol} the rival drank or ended a dig",
  "{Mark.stayed_away.symbol} it didn't",
  "{Mark.unknown.symbol} no telling",
].join("    ")

const summary_key: Text = [
  "  Of the last {recent_days} days:",
  key_line("1/2", "the rival came on 1 of the 2 when you can tell"),
  key_line(Mark.stayed_away.symbol, "it came on none"),
  key_line(partly_known, "it stayed away on some, and you can't tell on the rest"),
  key_line(Mark.unknown.symbol, "you can't tell on any"),
].join("\n")

fn key_line(cell: Str, meaning: Str) -> Text { "{cell.pad_start(5)}  {meaning}" }

// Has a row for each day before today.
pub fn chart(notebook: Notebook, tree: Tree, today: Day) -> Text {
  if today == 1 { return no_tracks }

  var lines: List<Text> = [heading(tree.title)]
  for day in 1..today {
    lines.push(row("Day {day}", hour => mark(notebook, tree, day, hour).symbol))
  }

  lines.push("\n{chart_key}")
  lines.join("\n")
}

// Has a row for each tree, which sums up the recent days.
pub fn summary(notebook: Notebook, today: Day) -> Text {
  if today == 1 { return no_tracks }

  var lines: List<Text> = [heading("Tree")]
  for tree in Tree.all {
    lines.push(row(tree.title, hour => tally(notebook, tree, today, hour)))
  }

  lines.push("\n{summary_key}")
  lines.join("\n")
}

fn tally(notebook: Notebook, tree: Tree, today: Day, hour: Hour) -> Text {
  var came = 0, stayed_away = 0, unknown = 0
  for day in first_recent_day(today)..today {
    match mark(notebook, tree, day, hour) {
      :came => came += 1
      :stayed_away => stayed_away += 1
      :unknown => unknown += 1
    }
  }

  if came > 0 { return "{came}/{came + stayed_away}" }
  if unknown == 0 { return Mark.stayed_away.symbol }
  if stayed_away == 0 { Mark.unknown.symbol } else { partly_known }
}

// A plain dot never hides a visit: the rival stayed away at that time on each of the last three
// days. This has its own 3, so that the promise can't shrink with `recent_days`.
pub proof fn summary_dots_are_true(duel: Duel, tree: Tree, today: Day, hour: Hour, day: Day) {
  require today - 3 <= day < today

  claim if tally(duel.notebook(:player), tree, today, hour) returns "." {
    not other_emptied_at(duel.woods.visits, :player, tree, tick_at(:rival, day, hour))
  }

  marks_are_true(duel, tree, day, hour)
}

fn heading(label: Str) -> Text { row(label, hour => time_of_day(tick_at(:rival, 1, hour))) }

// Has a column for each hour at which the rival could be at any tree.
fn row(label: Str, cell: fn(Hour) -> Text) -> Text {
  var line = "  {label.pad_end(column_width)}"
  for hour in dawn + 1..dusk { line.add(cell(hour).pad_start(column_width)) }
  line
}
