// The trees that both marmosets share, and what the marmosets know about them from the start.
//
// The grove is three rows of three, with a nest at each end of the middle row. It looks the same
// from either nest, so neither marmoset has the better trees.
import random

pub type Line = Int where 0 <= it <= 2
pub data Place { row: Line, column: Line }

pub table Tree | title: Str | place: Place {
  acacia       | "Acacia"   | Place { row: 0, column: 0 }
  balsa        | "Balsa"    | Place { row: 0, column: 1 }
  cedar        | "Cedar"    | Place { row: 0, column: 2 }
  dragon       | "Dragon"   | Place { row: 1, column: 1 }
  ebony        | "Ebony"    | Place { row: 2, column: 0 }
  fig          | "Fig"      | Place { row: 2, column: 1 }
  guava        | "Guava"    | Place { row: 2, column: 2 }
}

pub table Marmoset | nest: Place {
  player           | Place { row: 1, column: 0 }
  rival            | Place { row: 1, column: 2 }
}

pub fn Marmoset.other(self) -> Marmoset {
  match self {
    :player => :rival
    :rival => :player
  }
}

// Each branch joins two neighbors in a row or a column, and takes an hour.
pub fn travel_hours(from: Place, to: Place) -> Int {
  (from.row - to.row).abs() + (from.column - to.column).abs()
}

pub type Rate = Int where 1 <= it <= 10
pub type Drops = Int where 0 <= it <= 200

// How a hole in a tree fills: `rate` drops each half hour, until it holds `capacity`.
pub data Flow { rate: Rate, capacity: Drops }

pub fn Flow.per_hour(self) -> Int { 2 * @rate }

// The trees that are opposite each other across the center share a flow.
pub data Grove { acacia_guava: Flow, ebony_cedar: Flow, balsa_fig: Flow, dragon: Flow }

pub fn Grove.flow(self, tree: Tree) -> Flow {
  match tree {
    :acacia | :guava => @acacia_guava
    :ebony | :cedar => @ebony_cedar
    :balsa | :fig => @balsa_fig
    :dragon => @dragon
  }
}

// The trees in the middle column are the richer ones, which draws the marmosets together.
pub fn Grove.grow(edit rng: random.Rng) -> Grove {
  Grove {
    acacia_guava: draw_flow(edit rng, 1, 3),
    ebony_cedar: draw_flow(edit rng, 2, 3),
    balsa_fig: draw_flow(edit rng, 3, 5),
    dragon: draw_flow(edit rng, 4, 6),
  }
}

// A hole takes from 8 to 16 hours to fill, so that some overflow within a day and some don't.
fn draw_flow(edit rng: random.Rng, slowest: Rate, fastest: Rate) -> Flow {
  rate = rng.between(slowest, fastest)
  Flow { rate, capacity: 2 * rate * rng.between(8, 16) }
}
