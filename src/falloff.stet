// Finds the fan-outs at which a method's speed falls off.
import ./plan { Choice }

// `fastest` is the best that the method did since its last fall, and `slower` is where it fell.
pub data Falloff { fastest: Choice, slower: Choice }

// `curve` has one method's choices, by rising fan-out. Speed falls off where it drops by more than
// a quarter and never recovers, so a single slow measurement isn't taken for a cache's edge. Drops
// that follow one another, with no level stretch between them, are one fall.
pub fn find(curve: [Choice]) -> List<Falloff> {
  var falloffs = List<Falloff>(), rest = curve
  while rest.min_by(choice => choice.cost) is some(fastest) {
    last_fast = rest.find_last_where(choice => 3 * choice.cost <= 4 * fastest.cost)
      else panic("the fastest choice is fast")
    rest = rest[last_fast + 1..]
    is_still_falling = last_fast == 0 and not falloffs.is_empty()
    if is_still_falling { continue }
    if rest.first() is some(slower) { falloffs.push(Falloff { fastest, slower }) }
  }

  falloffs
}
