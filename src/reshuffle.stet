// How a correction changed the market's list of homes, which buyers know by their positions.
import ./day { Day }
import ./history { was_for_sale_on }
import ./home { Home }
import ./snapshot { Snapshot }

pub data Placed { position: Size, history: List<Snapshot> }

pub fn Placed.latest(self) -> Snapshot { @history[@history.size - 1] }

pub spec fn is_ascending(positions: [Size], size: Int) -> Bool {
  every at, position in positions {
    position < size and (at == 0 or positions[at - 1] < position)
  }
}

// Removes the homes at these positions, and returns them.
pub fn take_out(edit homes: List<Home>, gone: [Size]) -> List<Placed> {
  proved require is_ascending(gone, homes.size)
  claim homes.size == (old homes).size - gone.size
  claim every at, home in old homes { gone.has(at) or homes.has(home) }

  var sources = List<Placed>()
  for done, position in reverse gone {
    spec untouched = if done < gone.size { gone[done] } else { (old homes).size }

    invariant homes.size == (old homes).size - (gone.size - done)
    invariant untouched <= homes.size and homes[..untouched] == (old homes)[..untouched]
    invariant every at, home in old homes {
      gone.has(at) or at < untouched or homes[untouched..].has(home)
    }

    sources.push(Placed { position, history: homes.remove(position).history })
  }

  sources
}

// Inserts each part where imports would have put it, and returns where they end up.
pub fn put_in(edit homes: List<Home>, parts: [Home]) -> List<Placed> {
  claim homes.size == (old homes).size + parts.size
  claim every home in old homes { homes.has(home) }
  claim every part in parts { homes.has(part) }

  var placed = List<Placed>()
  for part in parts {
    arrival = part.all_origins()[0].arrival()
    position = homes.partition_point(home => home.all_origins()[0].arrival() < arrival)
    for edit earlier in placed {
      if earlier.position >= position { earlier.position += 1 }
    }

    placed.push(Placed { position, history: part.history })
    homes.insert(position, part)
  }

  placed
}

pub type Reshuffle {
  // The homes that went, at their old positions, and those that were made of them.
  pub readonly sources: List<Placed>,
  pub readonly parts: List<Placed>,
  // Each old position's new one, or none for a source.
  moves: List<Size?>,
}

// `size` is how many homes there were before.
pub fn Reshuffle.new(
  take sources: List<Placed>,
  take parts: List<Placed>,
  size: Size,
) -> Reshuffle {
  var moves = List<Size?>(), next: Size = 0
  for position in 0..size {
    while parts.any(part => part.position == next) { next += 1 }
    if sources.any(source => source.position == position) {
      moves.push(none)
    } else {
      moves.push(next)
      next += 1
    }
  }

  Reshuffle { sources, parts, moves }
}

pub fn Reshuffle.moved(self, home: Size) -> Size? { @moves[home] }

// Returns the new positions of these homes, leaving out the sources.
pub fn Reshuffle.renumber(self, homes: [Size]) -> List<Size> {
  homes.filter_map(home => @moves[home])
}

// Returns the positions of the parts that take over a source's arrival on `day`. A part that was
// for sale all along doesn't, if it was the other that came back.
pub fn Reshuffle.heirs_of_arrival(self, day: Day) -> List<Size> {
  is_any_back = @parts.any(part => {
    was_for_sale_on(part.history, day) and not was_for_sale_on(part.history, day - 1)
  })

  @parts.filter_map(part => {
    has_stayed = was_for_sale_on(part.history, day) and was_for_sale_on(part.history, day - 1)
    if part.history[0].day > day or (has_stayed and is_any_back) { none } else { part.position }
  })
}
