// Cuts unmarked lengths into pieces that fit the room on the looms.
import ./cloth { Metres, shortest_cut }
import ./tight_fit { Effort, Shares }

// The part of one length that goes to one loom, which is named by its position.
pub data Cut { loom: Size, metres: Metres }

// The cuts add up to the length, which is either left whole or has no piece under 5 m. That
// isn't written as `shortest_cut`, so that this also checks the constant.
pub spec fn are_cuts_of(cuts: [Cut], metres: Metres) -> Bool {
  cuts.sum(cut => cut.metres) == metres
    and (every cut in cuts { cut.metres > 0 })
    and (cuts.size == 1 or every cut in cuts { cut.metres >= 5 })
}

pub spec fn are_cuts_of_each(cuts: [List<Cut>], lengths: [Metres]) -> Bool {
  cuts.size == lengths.size and every at, length in lengths { are_cuts_of(cuts[at], length) }
}

// Returns the cuts of each length, or none if it finds no way to fit them.
pub fn cut_all(lengths: [Metres], rooms: [Metres], edit effort: Effort) -> List<List<Cut>>? {
  proved require every length in lengths { length >= shortest_cut }
  claim if result is some(found) { are_cuts_of_each(found, lengths) }
  claim if any room in rooms { room >= lengths.sum() } { result is not none }

  if cut_in_turn(lengths, rooms) is some(found) { return found }
  effort.add_pass(lengths.size, rooms.size)

  var shares = try find_shares(lengths, rooms, edit effort), cuts = List<List<Cut>>()
  for at, length in lengths {
    cuts.push(cut_to_fit(length, edit shares[at]) else panic("a length's shares make it up"))
  }

  cuts
}

fn cut_in_turn(lengths: [Metres], rooms: [Metres]) -> List<List<Cut>>? {
  proved require every length in lengths { length >= shortest_cut }
  claim if result is some(found) { are_cuts_of_each(found, lengths) }
  claim if any room in rooms { room >= lengths.sum() } { result is not none }

  var rooms_left = copy rooms, cuts = List<List<Cut>>()
  for at, length in lengths {
    invariant every loom, room in rooms { rooms_left[loom] >= room - lengths[..at].sum() }

    cuts.push(try cut_to_fit(length, edit rooms_left))
  }

  cuts
}

// Spreads a length over the first looms that have room, and takes it out of `rooms`.
fn cut_to_fit(metres: Metres, edit rooms: List<Metres>) -> List<Cut>? {
  proved require metres >= shortest_cut
  claim if result is some(found) { are_cuts_of(found, metres) }
  claim if any room in old rooms { room >= metres } { result is not none }
  claim rooms.size == old rooms.size
    and every loom, room in old rooms { rooms[loom] >= room - metres }

  var cuts = List<Cut>(), left = metres
  for loom in 0..rooms.size {
    piece = longest_piece(left, rooms[loom])
    if piece < shortest_cut { continue }
    cuts.push(Cut { loom, metres: piece })
    rooms[loom] -= piece
    left -= piece
    if left == 0 { return cuts }
  }

  none
}

// The most of a length that can go in this much room, without leaving a scrap of the length over.
fn longest_piece(left: Metres, room: Metres) -> Metres {
  if left <= room { left } else { min(room, left - shortest_cut) }
}

// `tight_fit` only misses a fit when it gives up, as it does on a large order.
fn find_shares(lengths: [Metres], rooms: [Metres], edit effort: Effort) -> Shares? {
  if tight_fit.find(lengths, rooms, edit effort) is some(shares) { return shares }
  if effort.is_spent() { share_with_least_waste(lengths, rooms) } else { none }
}

// Puts each piece where it wastes least, and among those looms, on the one with least room. The
// shortest lengths go first, since they can be cut in the fewest ways.
fn share_with_least_waste(lengths: [Metres], rooms: [Metres]) -> Shares? {
  var shares = List.filled(lengths.size, List.filled(rooms.size, Metres.units(0)))
  var rooms_left = copy rooms
  for at in List.filled_by(lengths.size, at => at).sorted_by(at => lengths[at].units) {
    var left = lengths[at]
    while left > 0 {
      loom = try rooms_left.find_min_by(room => {
        piece = longest_piece(left, room)
        (piece < shortest_cut, waste_in(room - piece).units, room.units)
      })

      piece = longest_piece(left, rooms_left[loom])
      if piece < shortest_cut { return none }
      shares[at][loom] += piece
      rooms_left[loom] -= piece
      left -= piece
    }
  }

  shares
}

// Room that's too small for any piece is wasted.
fn waste_in(room: Metres) -> Metres {
  if room < shortest_cut { room } else { 0 }
}
