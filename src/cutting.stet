// Cuts unmarked lengths into pieces that fit the room on the looms.
import ./cloth { Metres, shortest_cut }
import ./tight_fit { Effort }

// The part of one length that goes to one loom, which is named by its position.
pub data Cut { loom: Size, metres: Metres }

// The cuts add up to the length, which is either left whole or has no piece under 5 m.
pub spec fn make_up(cuts: [Cut], metres: Metres) -> Bool {
  cuts.sum(cut => cut.metres) == metres
    and (every cut in cuts { cut.metres > 0 })
    and (cuts.size == 1 or every cut in cuts { cut.metres >= 5 })
}

pub spec fn all_make_up(cuts: [List<Cut>], lengths: [Metres]) -> Bool {
  cuts.size == lengths.size and every at, length in lengths { make_up(cuts[at], length) }
}

// Returns the cuts of each length, or none if it finds no way to fit them.
pub fn cut_all(lengths: [Metres], rooms: [Metres], edit effort: Effort) -> List<List<Cut>>? {
  proved require every length in lengths { length >= shortest_cut }
  claim if result is some(found) { all_make_up(found, lengths) }
  claim if any room in rooms { room >= lengths.sum() } { result is not none }

  if cut_in_turn(lengths, rooms) is some(found) { return found }
  effort.add_pass(lengths.size, rooms.size)

  var shares = try tight_fit.find(lengths, rooms, edit effort), cuts = List<List<Cut>>()
  for at, length in lengths {
    cuts.push(cut_to_fit(length, edit shares[at]) else panic("a length's shares make it up"))
  }

  cuts
}

fn cut_in_turn(lengths: [Metres], rooms: [Metres]) -> List<List<Cut>>? {
  proved require every length in lengths { length >= shortest_cut }
  claim if result is some(found) { all_make_up(found, lengths) }
  claim if any room in rooms { room >= lengths.sum() } { result is not none }

  var rooms_left = copy rooms, cuts = List<List<Cut>>()
  for at, length in lengths {
    invariant every loom, room in rooms { rooms_left[loom] >= room - lengths[..at].sum() }

    cuts.push(try cut_to_fit(length, edit rooms_left))
  }

  cuts
}

// Spreads a length over the first looms that have room, and takes it out of `rooms`.
fn cut_to_fit(metres: Metres, edit rooms: List<Metres>) -> List<Cut>? {
  proved require metres >= shortest_cut
  claim if result is some(found) { make_up(found, metres) }
  claim if any room in old rooms { room >= metres } { result is not none }
  claim rooms.size == old rooms.size
    and every loom, room in old rooms { rooms[loom] >= room - metres }

  var cuts = List<Cut>(), left = metres
  for loom in 0..rooms.size {
    piece = if left <= rooms[loom] { left } else { min(rooms[loom], left - shortest_cut) }
    if piece < shortest_cut { continue }
    cuts.push(Cut { loom, metres: piece })
    rooms[loom] -= piece
    left -= piece
    if left == 0 { return cuts }
  }

  none
}
