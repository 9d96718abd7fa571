// Decides who goes through from a heat to the next round.
import ./results { Placing, are_fastest_first }

// How many runners the next round takes from this heat.
pub type Room = Int where it >= 1

// Returns how many get a Q, from the top of the results. Runners who tie are only listed by lane or
// bib, which mustn't decide between them. So unless there's room for them all, none gets a Q.
pub fn count(placings: [Placing], room: Room) -> Size {
  proved require are_fastest_first(placings)

  // No more get a Q than there's room for, and only finishers do.
  claim result <= room and result <= placings.size

  // A finisher gets one just if there's room for everyone who was at least as fast.
  claim every row, placing in placings {
    (row < result)
      == (placings.count(other => other.finish.elapsed <= placing.finish.elapsed) <= room)
  }

  // Nobody is left out in favor of a runner who didn't beat them.
  claim every through in 0..result {
    every out in result..placings.size {
      placings[through].finish.elapsed < placings[out].finish.elapsed
    }
  }

  first_out = placings.get(room) else return placings.size
  placings.partition_point(placing => placing.finish.elapsed < first_out.finish.elapsed)
}

// Names those whose tie has left Qs to give. `numbers` is what they go by, such as "lanes".
pub fn tie_warning(placings: [Placing], room: Room, numbers: Str) -> Text? {
  proved require are_fastest_first(placings)

  // There's a warning just if a Q is held back.
  claim (result is not none) == (count(placings, room) < min(room, placings.size))

  first_out = try placings.get(room)
  spare = room - count(placings, room)
  if spare == 0 { return none }

  tied = placings.filter(placing => placing.place == first_out.place)
  listed = tied.map(placing => "{placing.finish.runner}").join(", ")
  prize = if spare == 1 { "Q" } else { "{spare} Qs" }
  "{numbers} {listed} tie for the last {prize}, so none of them has one"
}
