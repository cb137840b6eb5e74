// Orders the levels from the back to the front, as far as their coverings tell.
import graph { Graph }
import ./covering { Covering }

// How a level stands with those that are still to come.
type Standing {
  waits_for: Size = 0,              // How many of them it has to come after.
  covers: Map<Size, Size> = Map(),  // For each frame in which it covers any, how many.
  fronts: List<Size> = [],          // The levels that cover it.
}

// `levels` are in the order of their names, and `coverings` has the frames of each pair of them.
pub fn order(take levels: List<Size>, coverings: Map<Covering, List<Size>>) -> List<Size> {
  count = (levels.max() else return []) + 1
  var standings = List.filled(count, Standing {})
  for pair, _ in coverings { standings[pair.back].fronts.push(pair.front) }

  // The levels of one ring all cover each other, directly or through others.
  rings = Graph
    .filled_by(count, (edit edges, back) => {
      for front in standings[back].fronts { edges.add(front) }
    })
    .strongly_connected_components().labels

  for pair, frames in coverings {
    edit standing = standings[pair.front]
    if rings[pair.front] != rings[pair.back] { standing.waits_for += 1 }
    for frame in frames { standing.covers.get_or_insert(frame, 0) += 1 }
  }

  var stack = List<Size>()
  while levels.find_min_by(level => standings[level].rank()) is some(index) {
    back = levels.remove(index)
    stack.push(back)
    for front in standings[back].fronts.take() {
      frames = coverings[Covering { front, back }]
      standings[front].pass(frames, rings[front] != rings[back])
    }
  }

  stack
}

// The least comes next. Rings can't wait for each other in turn, so some level waits for none.
fn Standing.rank(self) -> (Bool, Int) { (@waits_for > 0, @covers.size) }

// Takes note that a level which it covers in these frames has come.
fn Standing.pass(edit self, frames: [Size], was_waiting: Bool) {
  if was_waiting { @waits_for -= 1 }
  for frame in frames {
    @covers[frame] -= 1
    if @covers[frame] == 0 { _ = @covers.swap_remove(frame) }
  }
}
