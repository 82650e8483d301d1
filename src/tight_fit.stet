// Looks for a way to cut lengths that don't fit when each is taken in turn.
//
// With no shortest cut, this would be a flow problem, in which cloth is poured into the looms. So
// the search pours it, and looks for a scrap: a piece that's too short. A real answer has either a
// full piece in that place or none at all, so it tries both, and pours again.
import ./cloth { Metres, shortest_cut }

// The search gives up once it has looked this many times at a length's place on a loom.
const max_steps = 400_000

// What one order's searches have done so far.
pub data Effort { steps: Int = 0 }

pub fn Effort.is_spent(self) -> Bool { @steps >= max_steps }

// Counts one look at each length's place on each loom.
pub fn Effort.add_pass(edit self, lengths: Size, looms: Size) { @steps += lengths * looms }

// How much of each length goes on each loom.
pub type Shares = List<List<Metres>>

// Returns shares that are each 0 or at least the shortest cut. It only misses a way to do that if
// the effort is spent.
pub fn find(lengths: [Metres], rooms: [Metres], edit effort: Effort) -> Shares? {
  choices = List.filled(lengths.size, List.filled(rooms.size, Choice.undecided))
  var search = Search { lengths: copy lengths, rooms: copy rooms, choices }
  search.run(edit effort)
}

// Whether a length has a piece on a loom.
type Choice = undecided | piece | no_piece

// Each `piece` has had the shortest cut set aside for it, out of `lengths` and `rooms`.
type Search { lengths: List<Metres>, rooms: List<Metres>, choices: List<List<Choice>> }

// allow(may-not-terminate): each level decides one more place, and `max_steps` keeps it under 700.
fn Search.run(edit self, edit effort: Effort) -> Shares? {
  if effort.is_spent() { return none }
  shares = try @pour_all(edit effort)
  (at, loom) = find_scrap(shares) else return shares

  @choices[at][loom] = :piece
  @lengths[at] -= shortest_cut
  @rooms[loom] -= shortest_cut
  if @run(edit effort) is some(found) { return found }
  @lengths[at] += shortest_cut
  @rooms[loom] += shortest_cut

  @choices[at][loom] = :no_piece
  if @run(edit effort) is some(found) { return found }
  @choices[at][loom] = :undecided
  none
}

fn find_scrap(shares: Shares) -> (Size, Size)? {
  for at, of_length in shares {
    if of_length.find_where(share => 0 < share < shortest_cut) is some(loom) { return (at, loom) }
  }

  none
}

fn Search.allows(self, at: Size, loom: Size) -> Bool {
  match @choices[at][loom] {
    :undecided => @lengths[at] >= shortest_cut and @rooms[loom] >= shortest_cut
    :piece => true
    :no_piece => false
  }
}

// Returns shares that follow the choices so far, though they may have scraps.
fn Search.pour_all(self, edit effort: Effort) -> Shares? {
  effort.add_pass(@lengths.size, @rooms.size)
  shares = List.filled(@lengths.size, List.filled(@rooms.size, Metres.units(0)))
  var flow = Flow { shares, spare: @rooms }
  for at, length in @lengths {
    var left = length
    while left > 0 {
      var has_moved = List.filled(@lengths.size, false)
      left -= try flow.pour(self, at, left, edit has_moved, edit effort)
    }
  }

  for at, of_length in @choices {
    for loom, choice in of_length {
      if choice is :piece { flow.shares[at][loom] += shortest_cut }
    }
  }

  flow.shares
}

type Flow { shares: Shares, spare: List<Metres> }

// Pours some of a length into the first loom with room to spare, or else into a full one, by moving
// another length's cloth out of it. Returns how much went in, which is at most `metres`.
// allow(may-not-terminate): each level moves another length, and an order has at most 200.
fn Flow.pour(
  edit self,
  search: Search,
  at: Size,
  metres: Metres,
  edit has_moved: List<Bool>,
  edit effort: Effort,
) -> Metres? {
  if effort.is_spent() { return none }
  effort.add_pass(1, @spare.size)
  has_moved[at] = true
  for loom in 0..@spare.size {
    if @spare[loom] <= 0 or not search.allows(at, loom) { continue }
    poured = min(metres, @spare[loom])
    @spare[loom] -= poured
    @shares[at][loom] += poured
    return poured
  }

  for other in 0..@shares.size {
    if has_moved[other] { continue }
    effort.add_pass(1, @spare.size)
    for loom in 0..@spare.size {
      if @shares[other][loom] == 0 or not search.allows(at, loom) { continue }
      most = min(metres, @shares[other][loom])
      moved = @pour(search, other, most, edit has_moved, edit effort) else break
      @shares[other][loom] -= moved
      @shares[at][loom] += moved
      return moved
    }
  }

  none
}
