// The screen that begins a day, with its map and notes. It's all from the player's notebook.
import unicode
import ./clock { Day, Tick, day_of, last_day, time_of_day }
import ./grove { Grove, Tree }
import ./meals { sightings }
import ./notebook { Notebook }
import ./wording { drops }

const sightings_in_notes = 3

pub fn morning(notebook: Notebook, day: Day) -> Text {
  heading = "=== Day {day} of {last_day}. You've drunk {drops(notebook.total())}. ==="
  if notebook.visits.is_empty() { return "{heading}\n\n{map(notebook.grove)}" }
  "{heading}\n\n{map(notebook.grove)}\n\n{notes(notebook)}"
}

pub fn map(grove: Grove) -> Text {
  branches = "       |               |               |"
  [
    "    Acacia --------- Balsa --------- Cedar",
    flow_row(grove, [:acacia, :balsa, :cedar]),
    branches,
    "   YOUR NEST ------ Dragon ------ RIVAL'S NEST",
    "       |        {flow_label(grove, :dragon)}       |",
    branches,
    "     Ebony ---------- Fig ---------- Guava",
    flow_row(grove, [:ebony, :fig, :guava]),
  ].join("\n")
}

fn flow_row(grove: Grove, trees: [Tree]) -> Text {
  trees.map(tree => flow_label(grove, tree)).join("").trim_end()
}

// Returns a cell that's as wide as a column of the map.
fn flow_label(grove: Grove, tree: Tree) -> Text {
  flow = grove.flow(tree)
  "{"{flow.per_hour()}".pad_start(3)}/h, max {flow.capacity}".pad_end(16)
}

// Sums up what the player knows about each tree.
pub fn notes(notebook: Notebook) -> Text {
  var rows: List<List<Text>> = [["Tree", "Your last visit", "The rival's latest known visits"]]
  for tree in Tree.all {
    last_visit: Text = match notebook.knowledge(tree) {
      :never_visited => "never"
      :no_hole(seen) => "{date(seen)}, no hole"
      :hole(emptied) => date(emptied)
    }

    latest_sightings = sightings(notebook, tree).last_items(sightings_in_notes).map(at => date(at))
    rows.push([tree.title, last_visit, latest_sightings.join(", ")])
  }

  unicode.format_table(rows, []).lines().map(line => "  {line}").join("\n")
}

fn date(tick: Tick) -> Text { "day {day_of(tick)} {time_of_day(tick)}" }
