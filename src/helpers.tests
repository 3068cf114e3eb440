// What the tests of several modules share.
import ./grove { Flow, Grove }

// Every hole gathers 10 drops an hour, and is full after 8 hours.
pub fn even_grove() -> Grove {
  flow = Flow { rate: 5, capacity: 80 }
  Grove { acacia_guava: flow, ebony_cedar: flow, balsa_fig: flow, dragon: flow }
}
