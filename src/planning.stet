// Chooses the weavers for an order, and works out when it will be back at the mill.
import time { Date }
import ./cloth { Length, Loom, Metres, Weave, Width }
import ./cutting { Cut }
import ./diary { Diary, Schedule }
import ./division
import ./van

// How much later than it has to an order may finish, so that the work can go to whoever has had
// least. Every round is made at least once in this time.
const fairness_days = 7

pub type Lengths = List<Length> where 1 <= it.size <= 200, "must have 1 to 200 lengths"

// What the customer wants, and the first day on which its yarn can go out.
pub data Wanted { width: Width, weave: Weave, lengths: Lengths, yarn_ready: Date, wanted_by: Date? }

pub data Candidate { weaver: Text, loom: Loom, recent_work: Metres, diary: Diary }

pub data Piece { weaver: Text, metres: Metres }
pub data Booking { weaver: Text, metres: Metres, schedule: Schedule }

// `pieces` has a list for each of the order's lengths, and `bookings` has each weaver's share.
pub data Plan { pieces: List<List<Piece>>, bookings: List<Booking>, quote: Date }

pub type Refusal = no_suitable_loom | no_room | too_late(earliest: Date)

spec fn Candidate.can_keep(self, booking: Booking, yarn_ready: Date) -> Bool {
  @weaver == booking.weaver
    and @diary.fits_the_van(booking.schedule, yarn_ready)
    and @diary.has_time_for(booking.schedule, booking.metres)
}

spec fn total_for(pieces: [List<Piece>], weaver: Str) -> Metres {
  pieces.sum(of_length => of_length.sum(piece => if piece.weaver == weaver {
    piece.metres
  } else {
    0
  }))
}

spec fn is_booked(weaver: Str, bookings: [Booking]) -> Bool {
  any booking in bookings { booking.weaver == weaver }
}

spec fn are_shares(bookings: [Booking], pieces: [List<Piece>]) -> Bool {
  every booking in bookings { booking.metres == total_for(pieces, booking.weaver) }
}

pub fn plan(wanted: Wanted, candidates: [Candidate]) -> Plan {
  // The pieces add up to each length, and the weavers are booked for just those pieces.
  claim if succeeds {
    result.pieces.size == wanted.lengths.size and every at, length in wanted.lengths {
      result.pieces[at].sum(piece => piece.metres) == length.metres
    }
  }

  claim if succeeds { are_shares(result.bookings, result.pieces) }
  claim if succeeds {
    every of_length in result.pieces {
      every piece in of_length {
        piece.metres > 0 and is_booked(piece.weaver, result.bookings)
      }
    }
  }

  // A matching set is on one loom.
  claim if succeeds {
    every a, one in wanted.lengths {
      every b, other in wanted.lengths {
        if one.matching_set is not none and one.matching_set == other.matching_set {
          result.pieces[a].size == 1 and result.pieces[a][0].weaver == result.pieces[b][0].weaver
        }
      }
    }
  }

  // Each weaver has the right loom, gets their yarn first, and has the time.
  claim if succeeds {
    every booking in result.bookings {
      any candidate in candidates {
        candidate.loom.width == wanted.width
          and candidate.loom.weaves.has(wanted.weave)
          and candidate.can_keep(booking, wanted.yarn_ready)
      }
    }
  }

  // The quote is the day of the last collection.
  claim if succeeds {
    every booking in result.bookings { booking.schedule.collection <= result.quote }
  }

  claim if succeeds {
    any booking in result.bookings { booking.schedule.collection == result.quote }
  }

  suitable = candidates
    .filter(candidate => candidate.loom.suits(wanted.width, wanted.weave))
    .sorted_by(candidate => candidate.recent_work.units)
  if suitable.is_empty() { fail Refusal.no_suitable_loom }

  cuts = divide_by(wanted, suitable, choose_deadline(wanted, suitable))
    else panic("the order fits by its deadline")
  pieces = name_weavers(cuts, suitable)
  bookings = book(pieces, suitable, wanted.yarn_ready)
  proof all_have_a_share(pieces)
  Plan { pieces, bookings, quote: last_collection(bookings) }
}

fn divide_by(wanted: Wanted, suitable: [Candidate], deadline: Date) -> List<List<Cut>>? {
  rooms = suitable.map(candidate => candidate.diary.room(wanted.yarn_ready, deadline))
  division.divide(wanted.lengths, rooms)
}

// Returns the latest date that fairness may ask for, by which the order is known to fit.
fn choose_deadline(wanted: Wanted, suitable: [Candidate]) -> Date {
  earliest = earliest_finish(wanted, suitable) else fail Refusal.no_room
  var deadline = van.days_after(earliest, fairness_days)
  if wanted.wanted_by is some(wanted_by) {
    if wanted_by < earliest { fail Refusal.too_late(earliest) }
    if wanted_by < deadline { deadline = wanted_by }
  }

  // Division can miss a tight fit, so more room doesn't always mean that it finds one.
  while divide_by(wanted, suitable, deadline) is none { deadline = van.days_after(deadline, -1) }
  deadline
}

fn earliest_finish(wanted: Wanted, suitable: [Candidate]) -> Date? {
  last_day = try suitable.filter_map(candidate => candidate.diary.days.last()?.date).max()
  if last_day <= wanted.yarn_ready { return none }

  // Every van has called within a week of the last working day.
  var too_soon = wanted.yarn_ready, in_time = van.days_after(last_day, 7)
  if divide_by(wanted, suitable, in_time) is none { return none }
  while time.days_between(too_soon, in_time) > 1 {
    middle = van.days_after(too_soon, time.days_between(too_soon, in_time) / 2)
    if divide_by(wanted, suitable, middle) is none { too_soon = middle } else { in_time = middle }
  }

  in_time
}

fn name_weavers(cuts: [List<Cut>], suitable: [Candidate]) -> List<List<Piece>> {
  cuts.map(of_length => of_length.map(cut => Piece {
    weaver: suitable[cut.loom].weaver,
    metres: cut.metres,
  }))
}

fn share_of(pieces: [List<Piece>], weaver: Str) -> Metres {
  claim result == total_for(pieces, weaver)

  var share: Metres = 0
  for of_length in pieces {
    for piece in of_length {
      if piece.weaver == weaver { share += piece.metres }
    }
  }

  share
}

fn book(pieces: [List<Piece>], suitable: [Candidate], yarn_ready: Date) -> List<Booking> {
  claim are_shares(result, pieces)
  claim every candidate in suitable {
    if total_for(pieces, candidate.weaver) != 0 { is_booked(candidate.weaver, result) }
  }

  claim every booking in result {
    any candidate in suitable { candidate.can_keep(booking, yarn_ready) }
  }

  var bookings = List<Booking>()
  for candidate in suitable {
    metres = share_of(pieces, candidate.weaver)
    if metres == 0 { continue }
    schedule = candidate.diary.schedule(yarn_ready, metres)
      else panic("nobody is given more than they have room for")
    bookings.push(Booking { weaver: candidate.weaver, metres, schedule })
  }

  bookings
}

fn last_collection(bookings: [Booking]) -> Date {
  bookings.map(booking => booking.schedule.collection).max() else panic("an order has some cloth")
}

proof fn all_have_a_share(pieces: [List<Piece>]) {
  require every of_length in pieces {
    every piece in of_length { piece.metres > 0 }
  }

  claim every of_length in pieces {
    every piece in of_length { total_for(pieces, piece.weaver) > 0 }
  }
}
