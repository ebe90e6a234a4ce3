part of round_trips

// The positions are those of the legs that use a door or a ladder, in order.
spec fn are_pauses_of(legs: [Leg], positions: [Size]) -> Bool {
  (every at in positions { at < legs.size and legs[at].move != :walk })
    and (every at, leg in legs { leg.move == :walk or positions.has(at) })
    and every i in 0..positions.size {
      every j in 0..i { positions[j] < positions[i] }
    }
}

proof fn holds_for_start(level: Level, legs: [Leg], count: Int) {
  require 0 <= count <= legs.size
  claim if never_climbs_back(level, legs) { never_climbs_back(level, legs[..count]) }
}

// One more leg only has to be compared with the latest pause.
proof fn next_leg_decides(level: Level, legs: [Leg], pauses: [Size], next: Leg) {
  require are_pauses_of(legs, pauses) and never_climbs_back(level, legs)
  claim never_climbs_back(level, legs + [next])
    == not (pauses.last() is some(at) and climbs_back(level, legs[at], next))

  if pauses.last() is some(at) {
    prove pauses_in(legs[at + 1..]).size == 0
    prove legs == legs[..at] + [legs[at]] + legs[at + 1..]
  } else {
    prove pauses_in(legs).size == 0
  }
}
