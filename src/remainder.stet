// Moves the cloth that's left of one job's pieces into new pieces of the same lengths. `left`
// always has an amount for each of the order's lengths.
import ./cloth { Length, Metres }
import ./job_rules { part_of_spec, share_of }
import ./state { JobPiece, Order }
import ./validity { make_up }

// It's all from the job's own pieces, and has either none of a matching set or all of it.
pub spec fn is_rest_of(left: [Metres], order: Order, job: Str) -> Bool {
  left.size == order.pieces.size
    and (every at in 0..left.size { 0 <= left[at] <= part_of_spec(order.pieces[at], job) })
    and every a, one in order.wanted.lengths {
      every b, other in order.wanted.lengths {
        if one.matching_set is not none and one.matching_set == other.matching_set and left[a] > 0 {
          left[b] == part_of_spec(order.pieces[b], job)
        }
      }
    }
}

pub fn part_of(pieces: [JobPiece], job: Str) -> Metres {
  claim result == part_of_spec(pieces, job)

  pieces.sum(piece => if piece.job == job { piece.metres } else { 0 })
}

// Returns the positions of the lengths that have some cloth.
pub fn places_of(amounts: [Metres]) -> List<Int> {
  claim every at in result { 0 <= at < amounts.size and amounts[at] > 0 }
  claim every at, amount in amounts { amount <= 0 or result.has(at) }
  claim every second in 0..result.size {
    every first in 0..second { result[first] < result[second] }
  }

  List.filled_by(amounts.size, at => at).filter(at => amounts[at] > 0)
}

// What's left of each piece is a length of its own.
pub fn lengths_of(lengths: [Length], left: [Metres]) -> List<Length> {
  spec places = places_of(left)
  claim result.size == places.size and every i, at in places {
    at < lengths.size
      and result[i].metres == left[at]
      and result[i].matching_set == lengths[at].matching_set
  }

  places_of(left).map(at => Length { ..lengths[at], metres: left[at] })
}

pub spec fn keeps_other_pieces(
  after: [List<JobPiece>],
  before: [List<JobPiece>],
  job: Str,
) -> Bool {
  after.size == before.size and every at, of_length in before {
    every piece in of_length { piece.job == job or after[at].has(piece) }
  }
}

// Returns the order's pieces, with `added` in place of what's left of the job's. That has a list
// for each length that `lengths_of` gives.
pub fn replace(
  order: Order,
  job: Str,
  left: [Metres],
  added: [List<JobPiece>],
) -> List<List<JobPiece>> {
  proved require is_rest_of(left, order, job) and added.size == places_of(left).size
  claim keeps_other_pieces(result, order.pieces, job)
  claim every id: Text {
    share_of(result, id) + (if id == job { left.sum() } else { 0 })
      == share_of(order.pieces, id) + share_of(added, id)
  }

  claim if make_up(order.pieces, order.wanted.lengths)
      and make_up(added, lengths_of(order.wanted.lengths, left)) {
    make_up(result, order.wanted.lengths)
  }

  kept = without_rest(order.pieces, job, left)
  places = places_of(left)
  joined = with_added(kept, places, added)
  spec lengths = order.wanted.lengths
  spec is_made_up = make_up(order.pieces, lengths) and make_up(added, lengths_of(lengths, left))
  prove every at, length in lengths {
    if is_made_up {
      joined[at].sum(piece => piece.metres) == length.metres
        and every piece in joined[at] { piece.metres > 0 }
    }
  }

  prove every at, length in lengths {
    if is_made_up and length.matching_set is not none {
      order.pieces[at].size == 1
        and part_of_spec(order.pieces[at], job)
          == if order.pieces[at][0].job == job { length.metres } else { 0 }
    }
  }

  prove every i, at in places {
    if is_made_up and lengths[at].matching_set is not none {
      kept[at].is_empty() and joined[at] == added[i]
    }
  }

  joined
}

fn without_rest(pieces: [List<JobPiece>], job: Str, left: [Metres]) -> List<List<JobPiece>> {
  proved require left.size == pieces.size
  claim result.size == pieces.size
    and every at, of_length in result { is_shortened(of_length, pieces[at], job, left[at]) }
  claim every id: Text {
    share_of(result, id) + (if id == job { left.sum() } else { 0 }) == share_of(pieces, id)
  }

  var kept = List<List<JobPiece>>()
  for at, of_length in pieces { kept.push(shortened(of_length, job, left[at])) }

  kept
}

// The other jobs' pieces stay, and any other piece is what the job keeps.
spec fn is_shortened(after: [JobPiece], before: [JobPiece], job: Str, by: Metres) -> Bool {
  after.sum(piece => piece.metres) + by == before.sum(piece => piece.metres)
    and (every piece in before { piece.job == job or after.has(piece) })
    and if by == 0 {
      after == before
    } else {
      every piece in after {
        (piece.job != job and before.has(piece))
          or (piece.metres != 0 and piece.metres + by == part_of_spec(before, job))
      }
    }
}

fn shortened(pieces: [JobPiece], job: Str, by: Metres) -> List<JobPiece> {
  claim is_shortened(result, pieces, job, by)
  claim every id: Text {
    part_of_spec(result, id) + (if id == job { by } else { 0 }) == part_of_spec(pieces, id)
  }

  if by == 0 { return copy pieces }

  var others = pieces.filter(piece => piece.job != job)
  kept = part_of(pieces, job) - by
  if kept != 0 { others.push(JobPiece { job, metres: kept }) }
  others
}

// `places` says which length each list in `added` belongs to.
fn with_added(
  kept: [List<JobPiece>],
  places: [Int],
  added: [List<JobPiece>],
) -> List<List<JobPiece>> {
  proved require added.size == places.size and every at in places { 0 <= at < kept.size }
  proved require every second in 0..places.size {
    every first in 0..second { places[first] < places[second] }
  }

  claim result.size == kept.size and every i, at in places { result[at] == kept[at] + added[i] }
  claim every at, of_length in kept { places.has(at) or result[at] == of_length }
  claim every id: Text {
    share_of(result, id) == share_of(kept, id) + share_of(added, id)
  }

  var pieces = copy kept
  for i, at in places { pieces[at].extend(added[i]) }

  pieces
}

pub proof fn is_within_share(left: [Metres], order: Order, job: Str) {
  require is_rest_of(left, order, job)
  claim left.sum() <= share_of(order.pieces, job)
}
