// What the player reads during a duel.
import ./grove { Grove, Tree }

pub fn map(grove: Grove) -> Text {
  branches = "       |               |               |"
  [
    "    Acacia --------- Balsa --------- Cedar",
    flow_row(grove, [:acacia, :balsa, :cedar]),
    branches,
    "   YOUR NEST ------ Dragon ------ RIVAL'S NEST",
    "       |        {flow_label(grove, :dragon)}       |",
    branches,
    "     Ebony ---------- Fig ---------- Guava",
    flow_row(grove, [:ebony, :fig, :guava]),
  ].join("\n")
}

fn flow_row(grove: Grove, trees: [Tree]) -> Text {
  trees.map(tree => flow_label(grove, tree)).join("").trim_end()
}

// Returns a cell that's as wide as a column of the map.
fn flow_label(grove: Grove, tree: Tree) -> Text {
  flow = grove.flow(tree)
  "{"{flow.per_hour()}".pad_start(3)}/h, max {flow.capacity}".pad_end(16)
}
