// How a correction changed the market's list of homes, which buyers know by their positions.
import ./snapshot { Snapshot }

pub data Placed { position: Size, history: List<Snapshot> }

pub fn Placed.latest(self) -> Snapshot { @history[@history.size - 1] }

pub type Reshuffle {
  // The homes that went, at their old positions, and those that were made of them.
  pub readonly sources: List<Placed>,
  pub readonly parts: List<Placed>,
  // Each old position's new one, or none for a source.
  moves: List<Size?>,
}

// `size` is how many homes there were before.
pub fn Reshuffle.new(
  take sources: List<Placed>,
  take parts: List<Placed>,
  size: Size,
) -> Reshuffle {
  var moves = List<Size?>(), next: Size = 0
  for position in 0..size {
    while parts.any(part => part.position == next) { next += 1 }
    if sources.any(source => source.position == position) {
      moves.push(none)
    } else {
      moves.push(next)
      next += 1
    }
  }

  Reshuffle { sources, parts, moves }
}

// Returns the new positions of these homes, leaving out the sources.
pub fn Reshuffle.renumber(self, homes: [Size]) -> List<Size> {
  homes.filter_map(home => @moves[home])
}
