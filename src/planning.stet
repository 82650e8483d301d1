// Chooses the weavers for an order, and works out when it will be back at the mill.
import time { Date }
import ./cloth { Length, Loom, Metres, Weave, Width }
import ./cutting { Cut }
import ./diary { Diary, Schedule }
import ./division { load_of, total_of }
import ./van

// How much later than it has to an order may finish, so that the work can go to whoever has had
// least. Every round is made at least once in this time. Claims write 7 on purpose, so that a slip
// here fails a proof.
const fairness_days = 7

pub type Lengths = List<Length> where 1 <= it.size <= 200, "must have 1 to 200 lengths"

// What the customer wants, and the first day on which its yarn can go out.
pub data Wanted { width: Width, weave: Weave, lengths: Lengths, yarn_ready: Date, wanted_by: Date? }

pub data Candidate { weaver: Text, loom: Loom, recent_work: Metres, diary: Diary }

pub data Piece { weaver: Text, metres: Metres }
pub data Booking { weaver: Text, metres: Metres, schedule: Schedule }

// `pieces` has a list for each of the order's lengths, and `bookings` has each weaver's share.
pub data Plan { pieces: List<List<Piece>>, bookings: List<Booking>, quote: Date }

pub type Refusal = no_suitable_loom | no_room | too_late(earliest: Date)

pub spec fn Candidate.can_keep(self, booking: Booking, yarn_ready: Date) -> Bool {
  @weaver == booking.weaver
    and @diary.fits_the_van(booking.schedule, yarn_ready)
    and @diary.has_time_for(booking.schedule, booking.metres)
}

// The job has no spare day, and this weaver couldn't have had it collected any sooner.
spec fn Candidate.is_prompt(self, booking: Booking, yarn_ready: Date) -> Bool {
  @diary.wastes_no_time(booking.schedule, booking.metres) and every day: Date {
    if @diary.could_finish(yarn_ready, booking.metres, day) { booking.schedule.collection <= day }
  }
}

spec fn Candidate.has_loom_for(self, wanted: Wanted) -> Bool {
  @loom.width == wanted.width and @loom.weaves.has(wanted.weave)
}

// One weaver could weave the whole order, and have it collected by `deadline`.
spec fn one_could_finish(wanted: Wanted, candidates: [Candidate], deadline: Date) -> Bool {
  any candidate in candidates {
    candidate.has_loom_for(wanted)
      and candidate.diary.could_finish(wanted.yarn_ready, total_of(wanted.lengths), deadline)
  }
}

pub spec fn are_different(candidates: [Candidate]) -> Bool {
  every second in 0..candidates.size {
    every first in 0..second { candidates[first].weaver != candidates[second].weaver }
  }
}

pub spec fn total_for_spec(pieces: [List<Piece>], weaver: Str) -> Metres {
  pieces.sum(of_length => of_length.sum(piece => if piece.weaver == weaver {
    piece.metres
  } else {
    0
  }))
}

spec fn has_booking(weaver: Str, bookings: [Booking]) -> Bool {
  any booking in bookings { booking.weaver == weaver }
}

spec fn are_shares(bookings: [Booking], pieces: [List<Piece>]) -> Bool {
  every booking in bookings { booking.metres == total_for_spec(pieces, booking.weaver) }
}

// The pieces add up to each length, and the weavers are booked for just those pieces.
pub spec fn Plan.adds_up(self, lengths: [Length]) -> Bool {
  @pieces.size == lengths.size
    and (every at, length in lengths { @pieces[at].sum(piece => piece.metres) == length.metres })
    and are_shares(@bookings, @pieces)
    and every of_length in @pieces {
      every piece in of_length { piece.metres > 0 and has_booking(piece.weaver, @bookings) }
    }
}

// A length that's cut has no piece under 5 m. That isn't written as `shortest_cut`, so that this
// also checks the constant.
pub spec fn Plan.has_no_scraps(self) -> Bool {
  every of_length in @pieces {
    of_length.size == 1 or every piece in of_length { piece.metres >= 5 }
  }
}

pub spec fn Plan.keeps_sets_together(self, lengths: [Length]) -> Bool {
  @pieces.size == lengths.size and every a, one in lengths {
    every b, other in lengths {
      if one.matching_set is not none and one.matching_set == other.matching_set {
        @pieces[a].size == 1
          and @pieces[b].size == 1
          and @pieces[a][0].weaver == @pieces[b][0].weaver
      }
    }
  }
}

// Each weaver has the right loom, gets their yarn first, has the time, and wastes none.
pub spec fn Plan.suits(self, wanted: Wanted, candidates: [Candidate]) -> Bool {
  every booking in @bookings {
    any candidate in candidates {
      candidate.has_loom_for(wanted)
        and candidate.can_keep(booking, wanted.yarn_ready)
        and candidate.is_prompt(booking, wanted.yarn_ready)
    }
  }
}

pub spec fn Plan.quotes_the_last_collection(self) -> Bool {
  (every booking in @bookings { booking.schedule.collection <= @quote })
    and any booking in @bookings { booking.schedule.collection == @quote }
}

pub fn plan(wanted: Wanted, candidates: [Candidate]) -> Plan {
  proved require are_different(candidates)
  claim if succeeds { result.adds_up(wanted.lengths) and result.has_no_scraps() }
  claim if succeeds { result.keeps_sets_together(wanted.lengths) }
  claim if succeeds {
    result.suits(wanted, candidates) and result.quotes_the_last_collection()
  }

  claim if succeeds and wanted.wanted_by is some(day) { result.quote <= day }

  claim (fails Refusal.no_suitable_loom)
    == not any candidate in candidates { candidate.has_loom_for(wanted) }

  // If the search finds a day to finish on, the order is only refused for being wanted sooner, and
  // fairness adds at most a week.
  claim if earliest_finish(
    wanted.lengths,
    wanted.yarn_ready,
    least_work_first(candidates, wanted.width, wanted.weave),
  ) is some(day) {
    if wanted.wanted_by is some(wanted_by) and wanted_by < day {
      fails Refusal.too_late(earliest) and earliest == day
    } else {
      succeeds and result.quote.day_number() <= day.day_number() + 7
    }
  } else {
    fails Refusal.no_room or fails Refusal.no_suitable_loom
  }

  // This one doesn't rest on the search. If one weaver could finish it all by some day, there's
  // room, `too_late` offers that day or an earlier one, and the quote is at most a week after it.
  claim every day: Date {
    if one_could_finish(wanted, candidates, day) {
      not (fails Refusal.no_room)
        and (if fails Refusal.too_late(earliest) { earliest <= day })
        and (if succeeds { result.quote.day_number() <= day.day_number() + 7 })
    }
  }

  suitable = least_work_first(candidates, wanted.width, wanted.weave)
  if suitable.is_empty() { fail Refusal.no_suitable_loom }

  earliest = earliest_finish(wanted.lengths, wanted.yarn_ready, suitable) else fail Refusal.no_room
  plan_by(wanted, suitable, choose_deadline(wanted, suitable, earliest))
}

fn plan_by(wanted: Wanted, suitable: [Candidate], deadline: Date) -> Plan {
  proved require are_different(suitable)
  proved require every candidate in suitable { candidate.has_loom_for(wanted) }
  claim result.adds_up(wanted.lengths) and result.has_no_scraps()
  claim result.keeps_sets_together(wanted.lengths)
  claim result.suits(wanted, suitable) and result.quotes_the_last_collection()
  claim result.quote <= deadline

  cuts = divide_by(wanted.lengths, wanted.yarn_ready, suitable, deadline)
    else panic("the order fits by its deadline")
  pieces = name_weavers(cuts, suitable)
  bookings = book(pieces, suitable, wanted.yarn_ready)
  proof all_have_a_share(pieces)
  prove every loom, candidate in suitable {
    total_for_spec(pieces, candidate.weaver) == load_of(cuts, loom)
  }

  prove every booking in bookings { booking.schedule.collection <= deadline }
  Plan { pieces, bookings, quote: last_collection(bookings) }
}

fn least_work_first(candidates: [Candidate], width: Width, weave: Weave) -> List<Candidate> {
  claim if are_different(candidates) { are_different(result) }
  claim every candidate in result {
    candidates.has(candidate) and candidate.loom.suits(width, weave)
  }

  claim every candidate in candidates {
    if candidate.loom.suits(width, weave) { result.has(candidate) }
  }

  candidates
    .filter(candidate => candidate.loom.suits(width, weave))
    .sorted_by(candidate => candidate.recent_work.units)
}

fn divide_by(
  lengths: [Length],
  yarn_ready: Date,
  suitable: [Candidate],
  deadline: Date,
) -> List<List<Cut>>? {
  claim if any_could_finish(lengths, yarn_ready, suitable, deadline) { result is not none }
  claim if result is some(found) { division.divides(found, lengths) }
  claim if result is some(found) {
    every loom, candidate in suitable {
      load_of(found, loom) <= 0
        or candidate.diary.could_finish(yarn_ready, load_of(found, loom), deadline)
    }
  }

  rooms = suitable.map(candidate => candidate.diary.room(yarn_ready, deadline))
  division.divide(lengths, rooms)
}

spec fn any_could_finish(
  lengths: [Length],
  yarn_ready: Date,
  suitable: [Candidate],
  deadline: Date,
) -> Bool {
  any candidate in suitable {
    candidate.diary.could_finish(yarn_ready, total_of(lengths), deadline)
  }
}

// Returns the latest date that fairness may ask for, by which the order is known to fit.
fn choose_deadline(wanted: Wanted, suitable: [Candidate], earliest: Date) -> Date {
  claim if succeeds { result.day_number() <= earliest.day_number() + 7 }
  claim if wanted.wanted_by is some(day) and day < earliest {
    fails Refusal.too_late(offered) and offered == earliest
  } else {
    succeeds
  }

  claim if succeeds and wanted.wanted_by is some(day) { result <= day }

  var deadline = van.days_after(earliest, fairness_days)
  if wanted.wanted_by is some(wanted_by) {
    if wanted_by < earliest { fail Refusal.too_late(earliest) }
    if wanted_by < deadline { deadline = wanted_by }
  }

  // Division can miss a tight fit, so more room doesn't always mean that it finds one.
  while divide_by(wanted.lengths, wanted.yarn_ready, suitable, deadline) is none {
    deadline = van.days_after(deadline, -1)
  }

  deadline
}

fn earliest_finish(lengths: [Length], yarn_ready: Date, suitable: [Candidate]) -> Date? {
  claim if suitable.is_empty() { result is none }
  claim every day: Date {
    if any_could_finish(lengths, yarn_ready, suitable, day) {
      result is some(found) and found <= day
    }
  }

  last_day = try suitable.filter_map(candidate => candidate.diary.days.last()?.date).max()
  if last_day <= yarn_ready { return none }

  // Every van has called within a week of the last working day.
  var too_soon = yarn_ready, in_time = van.days_after(last_day, 7)
  prove every candidate in suitable {
    every day: Date {
      if candidate.diary.could_finish(yarn_ready, total_of(lengths), day) {
        candidate.diary.could_finish(yarn_ready, total_of(lengths), in_time)
      }
    }
  } by {
    prove every offered in candidate.diary.days { offered.date <= last_day } by {
      diary.neighbors_suffice(candidate.diary.days)
    }

    diary.finishes_within_a_week(candidate.diary, yarn_ready, total_of(lengths), last_day, in_time)
  }

  if divide_by(lengths, yarn_ready, suitable, in_time) is none { return none }
  while time.days_between(too_soon, in_time) > 1 {
    invariant every day: Date {
      if any_could_finish(lengths, yarn_ready, suitable, day) { too_soon < day }
    }

    middle = van.days_after(too_soon, time.days_between(too_soon, in_time) / 2)
    if divide_by(lengths, yarn_ready, suitable, middle) is none {
      too_soon = middle
    } else {
      in_time = middle
    }
  }

  in_time
}

fn name_weavers(cuts: [List<Cut>], suitable: [Candidate]) -> List<List<Piece>> {
  claim result.size == cuts.size
  claim every at, of_length in result {
    of_length.size == cuts[at].size
      and of_length.sum(piece => piece.metres) == cuts[at].sum(cut => cut.metres)
      and every i, piece in of_length {
        piece.metres == cuts[at][i].metres
          and cuts[at][i].loom < suitable.size
          and piece.weaver == suitable[cuts[at][i].loom].weaver
      }
  }

  cuts.map(of_length => of_length.map(cut => Piece {
    weaver: suitable[cut.loom].weaver,
    metres: cut.metres,
  }))
}

fn total_for(pieces: [List<Piece>], weaver: Str) -> Metres {
  claim result == total_for_spec(pieces, weaver)

  var share: Metres = 0
  for of_length in pieces {
    for piece in of_length {
      if piece.weaver == weaver { share += piece.metres }
    }
  }

  share
}

fn book(pieces: [List<Piece>], suitable: [Candidate], yarn_ready: Date) -> List<Booking> {
  claim are_shares(result, pieces)
  claim every candidate in suitable {
    if total_for_spec(pieces, candidate.weaver) != 0 { has_booking(candidate.weaver, result) }
  }

  claim every booking in result {
    any candidate in suitable {
      candidate.can_keep(booking, yarn_ready) and candidate.is_prompt(booking, yarn_ready)
    }
  }

  var bookings = List<Booking>()
  for candidate in suitable {
    metres = total_for(pieces, candidate.weaver)
    if metres == 0 { continue }
    schedule = candidate.diary.schedule(yarn_ready, metres)
      else panic("nobody is given more than they have room for")
    bookings.push(Booking { weaver: candidate.weaver, metres, schedule })
  }

  bookings
}

fn last_collection(bookings: [Booking]) -> Date {
  bookings.map(booking => booking.schedule.collection).max() else panic("an order has some cloth")
}

proof fn all_have_a_share(pieces: [List<Piece>]) {
  require every of_length in pieces {
    every piece in of_length { piece.metres > 0 }
  }

  claim every of_length in pieces {
    every piece in of_length { total_for_spec(pieces, piece.weaver) > 0 }
  }
}

// An order that was too late isn't refused if the customer takes the date that was offered.
pub proof fn the_offered_date_stands(wanted: Wanted, candidates: [Candidate]) {
  require are_different(candidates)
  claim if plan(wanted, candidates) fails Refusal.too_late(earliest) {
    not (plan(Wanted { ..wanted, wanted_by: earliest }, candidates) fails _)
  }
}
