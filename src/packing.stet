// Packs cloth that can't be cut onto looms as tightly as it can, with no regard for fairness.
//
// It fills one loom at a time, starting with those that have least room, since they have the fewest
// choices. Whatever is left over then counts for more, and it goes around again, so an awkward size
// soon pushes out ones that are easier to place.
import ./cloth { Metres }

// How many times it may look at a size, in all and while it fills one loom.
const max_steps = 300_000
const max_steps_per_loom = 500

// `at` is its position among the sizes. `worth` starts as its centimetres.
data Item { at: Size, metres: Metres, worth: Int }

// Returns the loom for each size, or none if it finds no way to fit them.
pub fn pack(sizes: [Metres], rooms: [Metres]) -> List<Size>? {
  var waiting = List<Item>(), held = List.filled(rooms.size, List<Item>()), steps = 0
  for at, metres in sizes {
    add_in_order(edit waiting, Item { at, metres, worth: metres.units })
  }

  least_room_first = List.filled_by(rooms.size, loom => loom).sorted_by(loom => rooms[loom].units)
  while not waiting.is_empty() {
    if steps >= max_steps { return none }
    for loom in least_room_first {
      for item in held[loom] { add_in_order(edit waiting, item) }
      var choice = Choice {}
      choice.improve(waiting, 0, rooms[loom], 0)
      held[loom] = choice.best.reversed().map(at => waiting.remove(at))
      steps += choice.steps
    }

    for edit item in waiting { item.worth += item.metres.units.ceil_div(3) }
    steps += rooms.size + waiting.size
  }

  var looms: List<Size> = List.filled(sizes.size, 0)
  for loom, items in held {
    for item in items { looms[item.at] = loom }
  }

  looms
}

// Keeps the largest first, and among those of one size, the one that's worth most.
fn add_in_order(edit items: List<Item>, item: Item) {
  at = items.partition_point(other => (other.metres, other.worth) >= (item.metres, item.worth))
  items.insert(at, item)
}

// Looks for the items that are worth most on one loom. Both lists have their positions, in order.
type Choice { best: List<Size> = [], best_worth: Int = 0, trying: List<Size> = [], steps: Int = 0 }

// Tries adding items from position `from` on. Those in `trying` leave `room`, and have `worth`.
// allow(may-not-terminate): each level adds a later item, and an order has at most 200.
fn Choice.improve(edit self, items: [Item], from: Size, room: Metres, worth: Int) {
  if worth > @best_worth { (@best, @best_worth) = (copy @trying, worth) }

  first = max(from, items.partition_point(item => item.metres > room))
  for at in first..items.size {
    if @steps >= max_steps_per_loom { return }
    @steps += 1

    // Another of the same size would be no better than the one that was just tried.
    if at > first and items[at].metres == items[at - 1].metres { continue }
    @trying.push(at)
    @improve(items, at + 1, room - items[at].metres, worth + items[at].worth)
    _ = @trying.pop()
  }
}
