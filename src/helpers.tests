// What the tests of several modules share.
import ./circuit { Action, Circuit }
import ./grove { Flow, Grove, Marmoset, Tree }

// Every hole gathers 10 drops an hour, and is full after 8 hours.
pub fn even_grove() -> Grove {
  flow = Flow { rate: 5, capacity: 80 }
  Grove { acacia_guava: flow, ebony_cedar: flow, balsa_fig: flow, dragon: flow }
}

pub type Wait = Int where 0 <= it <= 2
pub data Wish { tree: Tree, action: Action, wait: Wait }

// Makes a circuit from generated wishes, leaving out those that don't fit.
pub fn circuit_from(who: Marmoset, wishes: [Wish]) -> Circuit {
  var circuit = Circuit.new(who)
  for wish in wishes {
    circuit.add(
      wish.tree,
      wish.action,
      circuit.arrival(wish.tree.place) + wish.wait,
    ) catch :too_late(_, _) {}
  }

  circuit
}
