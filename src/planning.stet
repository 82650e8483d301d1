// Chooses the weavers for an order, and works out when it will be back at the mill.
import time { Date }
import ./cloth { Length, Loom, Metres, Weave, Width }
import ./diary { Diary, Schedule }
import ./division { Cut }
import ./van

// How much later than it has to an order may finish, so that the work can go to whoever has had
// least. Every round is made at least once in this time.
const fairness_days = 7

pub type Lengths = List<Length> where 1 <= it.size <= 200, "must have 1 to 200 lengths"

// What the customer wants, and the first day on which its yarn can go out.
pub data Wanted { width: Width, weave: Weave, lengths: Lengths, yarn_ready: Date, wanted_by: Date? }

pub data Candidate { weaver: Text, loom: Loom, recent_work: Metres, diary: Diary }

pub data Piece { weaver: Text, metres: Metres }
pub data Booking { weaver: Text, metres: Metres, schedule: Schedule }

// `pieces` has a list for each of the order's lengths, and `bookings` has each weaver's share.
pub data Plan { pieces: List<List<Piece>>, bookings: List<Booking>, quote: Date }

pub type Refusal = no_suitable_loom | no_room | too_late(earliest: Date)

pub fn plan(wanted: Wanted, candidates: [Candidate]) -> Plan {
  suitable = candidates
    .filter(candidate => candidate.loom.suits(wanted.width, wanted.weave))
    .sorted_by(candidate => candidate.recent_work.units)
  if suitable.is_empty() { fail Refusal.no_suitable_loom }

  cuts = divide_by(wanted, suitable, choose_deadline(wanted, suitable))
    else panic("the order fits by its deadline")
  pieces = name_weavers(cuts, suitable)
  bookings = book(pieces, suitable, wanted.yarn_ready)
  Plan { pieces, bookings, quote: last_collection(bookings) }
}

fn divide_by(wanted: Wanted, suitable: [Candidate], deadline: Date) -> List<List<Cut>>? {
  rooms = suitable.map(candidate => candidate.diary.room(wanted.yarn_ready, deadline))
  division.divide(wanted.lengths, rooms)
}

// Returns the latest date that fairness may ask for, by which the order is known to fit.
fn choose_deadline(wanted: Wanted, suitable: [Candidate]) -> Date {
  earliest = earliest_finish(wanted, suitable) else fail Refusal.no_room
  var deadline = van.days_after(earliest, fairness_days)
  if wanted.wanted_by is some(wanted_by) {
    if wanted_by < earliest { fail Refusal.too_late(earliest) }
    if wanted_by < deadline { deadline = wanted_by }
  }

  // Division can miss a tight fit, so more room doesn't always mean that it finds one.
  while divide_by(wanted, suitable, deadline) is none { deadline = van.days_after(deadline, -1) }
  deadline
}

fn earliest_finish(wanted: Wanted, suitable: [Candidate]) -> Date? {
  last_day = try suitable.filter_map(candidate => candidate.diary.days.last()?.date).max()
  if last_day <= wanted.yarn_ready { return none }

  // Every van has called within a week of the last working day.
  var too_soon = wanted.yarn_ready, in_time = van.days_after(last_day, 7)
  if divide_by(wanted, suitable, in_time) is none { return none }
  while time.days_between(too_soon, in_time) > 1 {
    middle = van.days_after(too_soon, time.days_between(too_soon, in_time) / 2)
    if divide_by(wanted, suitable, middle) is none { too_soon = middle } else { in_time = middle }
  }

  in_time
}

fn name_weavers(cuts: [List<Cut>], suitable: [Candidate]) -> List<List<Piece>> {
  cuts.map(of_length => of_length.map(cut => Piece {
    weaver: suitable[cut.loom].weaver,
    metres: cut.metres,
  }))
}

fn share_of(pieces: [List<Piece>], weaver: Str) -> Metres {
  pieces.sum(of_length => of_length.sum(piece => if piece.weaver == weaver {
    piece.metres
  } else {
    0
  }))
}

fn book(pieces: [List<Piece>], suitable: [Candidate], yarn_ready: Date) -> List<Booking> {
  var bookings = List<Booking>()
  for candidate in suitable {
    metres = share_of(pieces, candidate.weaver)
    if metres == 0 { continue }
    schedule = candidate.diary.schedule(yarn_ready, metres)
      else panic("nobody is given more than they have room for")
    bookings.push(Booking { weaver: candidate.weaver, metres, schedule })
  }

  bookings
}

fn last_collection(bookings: [Booking]) -> Date {
  bookings.map(booking => booking.schedule.collection).max() else panic("an order has some cloth")
}
