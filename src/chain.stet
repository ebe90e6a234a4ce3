// A corridor as a list of exits that each know the next and the previous, so that it can be moved
// over a vertex anywhere along it.
import ./funnel { Side }
import ./level { Level }
import ./level/exits { Exit }

// The vertex that a character passes on this side as it takes the exit.
pub fn vertex_on(exit: Exit, side: Side) -> Size {
  if side == :left { exit.left } else { exit.right }
}

// Whether the second exit goes straight back through the first.
pub fn undoes(first: Exit, second: Exit) -> Bool {
  first.left == second.right and first.right == second.left
}

// Returns the exits that go once around the vertex on this side of `first`, starting with that
// one. It's none if a wall or a door ends at the vertex.
pub fn ring_from(level: Level, first: Exit, side: Side) -> List<Exit>? {
  vertex = vertex_on(first, side)
  var ring: List<Exit> = [first]
  loop {
    onward = level.exits[ring[ring.size - 1].to]
    next = try onward.first_where(exit => vertex_on(exit, side) == vertex and exit.door is none)
    if next == first { return ring }
    ring.push(next)
  }
}

// A place in the chain. One that has been taken out has no exit, and nor has the one that stands
// for both ends.
data Slot { exit: Exit?, previous: Size, next: Size }

const ends = 0

// Slots are numbered as they're added, from 1, and a number is never used again.
pub type Chain { slots: List<Slot> }

// Exits that can take the place of those between two slots, and pass a vertex on its other side.
pub data Detour { after: Size, exits: List<Exit>, before: Size }

pub fn Chain.new(exits: [Exit]) -> Chain {
  var chain = Chain { slots: [Slot { exit: none, previous: ends, next: ends }] }
  chain.follow(Detour { after: ends, exits, before: ends })
  chain
}

// The number that the next new slot will have.
pub fn Chain.next_number(self) -> Size { @slots.size }

// This is none if the slot has been taken out.
pub fn Chain.exit_at(self, slot: Size) -> Exit? { @slots[slot].exit }

pub fn Chain.exits(self) -> List<Exit> {
  var exits = List<Exit>(), slot = @slots[ends].next
  while @exit_at(slot) is some(exit) {
    exits.push(exit)
    slot = @slots[slot].next
  }

  exits
}

// Returns the other way around the vertex on this side of a slot, unless a wall or a door is in
// the way. If the chain goes right around the vertex, the detour just leaves out that loop.
pub fn Chain.detour(self, level: Level, slot: Size, side: Side) -> Detour? {
  var first = try @exit_at(slot), after = @slots[slot].previous
  while @exit_at(after) is some(exit) and vertex_on(exit, side) == vertex_on(first, side) {
    first = exit
    after = @slots[after].previous
  }

  ring = try ring_from(level, first, side)
  var taken = 0, before = @slots[after].next
  while taken < ring.size and @exit_at(before) == ring[taken] {
    taken += 1
    before = @slots[before].next
  }

  var exits = List<Exit>()
  for i in reverse taken..ring.size {
    exits.push(Exit { to: ring[i - 1].to, left: ring[i].right, right: ring[i].left, door: none })
  }

  Detour { after, exits, before }
}

pub fn Chain.follow(edit self, detour: Detour) {
  var last = detour.after, before = detour.before, replaced = @slots[detour.after].next
  while replaced != before {
    @slots[replaced].exit = none
    replaced = @slots[replaced].next
  }

  for exit in detour.exits {
    @slots[last].next = @slots.size
    @slots.push(Slot { exit, previous: last, next: before })
    last = @slots.size - 1
  }

  // A loop that's left out may have been all that a dead end led to.
  while @exit_at(last) is some(into) and @exit_at(before) is some(back) and undoes(into, back) {
    @slots[last].exit = none
    @slots[before].exit = none
    last = @slots[last].previous
    before = @slots[before].next
  }

  @slots[last].next = before
  @slots[before].previous = last
}
