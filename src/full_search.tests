// Says whether a tiny order fits, by trying every way to divide it. It shares no code with the
// planner.
//
// It works in whole metres. That loses nothing: once it's settled which looms have a piece of which
// lengths, the rest is a flow problem, which has an answer in whole numbers if it has any.
import ./cloth { Length }

// The lengths and the rooms are whole metres.
pub fn fits(lengths: [Length], rooms: [Int]) -> Bool {
  // Every way in which the lengths so far can leave the looms.
  var outcomes: Set<List<Int>> = Set.of([copy rooms])
  for at, length in lengths {
    is_marked = length.matching_set is not none
    if is_marked and lengths[..at].any(other => other.matching_set == length.matching_set) {
      continue
    }

    metres = if is_marked {
      lengths.filter(other => other.matching_set == length.matching_set).sum(other => other.metres)
    } else {
      length.metres
    }

    whole = metres.units / 100
    least = if is_marked { whole } else { min(whole, 5) }
    var next = Set<List<Int>>()
    for left in outcomes { spread(whole, least, copy left, 0, edit next) }
    outcomes = next
  }

  not outcomes.is_empty()
}

// Adds each way to put `metres` on the looms from `loom` on, in pieces of at least `least`.
fn spread(metres: Int, least: Int, take rooms: List<Int>, loom: Int, edit found: Set<List<Int>>) {
  if metres == 0 { return found.add(rooms) }
  if metres > rooms[loom..].sum() { return }
  spread(metres, least, rooms, loom + 1, edit found)
  for piece in least..=min(metres, rooms[loom]) {
    var left = copy rooms
    left[loom] -= piece
    spread(metres - piece, least, left, loom + 1, edit found)
  }
}
