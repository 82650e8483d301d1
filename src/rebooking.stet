// Takes unfinished cloth out of a job, and books it again as new jobs of the same order.
import error
import json { Json }
import time { Date }
import server/saved_state { Tx }
import ./access
import ./booking
import ./cloth { Length, Metres }
import ./days
import ./diary { Schedule }
import ./keeping { Progress }
import ./planning { Booking, Piece, Plan, Refusal, Wanted }
import ./state { Job, JobKey, JobPiece, Order, State, weaver_of }
import ./van { Timetable }

pub data Rebooking is Json { woven: List<Metres>?, away_until: Date?, yarn_ready: Date? }

// A refusal may come after some edits, so the caller has to fail its change.
pub fn rebook(edit state: State, edit tx: Tx, key: JobKey, asked: Rebooking) {
  today = time.date(tx.now)
  job = error.found(state.jobs.get(key))
  order = state.orders.get(key.0) else panic("a job has an order")
  progress = progress_of(order, key.1, asked.woven)
  if job.returned is none
      and today < job.schedule.first_day()
      and progress.any(piece => piece.woven > 0) {
    fail error.conflict("That job's first day is still to come.", code: "not_started")
  }

  weaver = weaver_of(key, job)
  still_overdue: Text? = if state.is_overdue(weaver, today) { weaver } else { none }
  left = progress.map(piece => piece.metres - keeping.kept_of(piece, progress))
  shrink(edit state, key, job, job.metres - left.sum(), today)
  if asked.away_until is some(last) {
    days.withdraw_through(edit state, access.writer(tx), weaver, today, last)
  }

  places = List.filled_by(left.size, at => at).filter(at => left[at] > 0)
  rest = Wanted {
    ..order.wanted,
    lengths: places.map(at => Length { ..order.wanted.lengths[at], metres: left[at] }),
    yarn_ready: van.later(order.wanted.yarn_ready, booking.first_yarn_day(asked.yarn_ready, today)),
    wanted_by: order.quote,
  }

  made = plan_rest(state, rest, today, still_overdue)
  ids = add_jobs(edit state, edit tx, key, made.bookings)
  state.orders.put(key.0, Order {
    ..order,
    pieces: with_added(without_rest(order.pieces, key.1, left), places, in_jobs(made.pieces, ids)),
    quote: last_collection(state, key.0, today),
    first_quote: order.first_quoted(),
  })
}

fn bad_woven(why: error.Sentence) -> error.Error { error.bad_request(why, code: "bad_woven") }

fn part_in(pieces: [JobPiece], job: Str) -> Metres {
  pieces.sum(piece => if piece.job == job { piece.metres } else { 0 })
}

// Returns the job's progress on each of the order's lengths. `woven` only has a figure for those
// that the job has a piece of.
fn progress_of(order: Order, job: Str, woven: List<Metres>?) -> List<Progress> {
  var progress = List.filled_by(order.pieces.size, at => Progress {
    metres: part_in(order.pieces[at], job),
    matching_set: order.wanted.lengths[at].matching_set,
    woven: 0,
  })

  figures = woven else return progress
  places = List.filled_by(progress.size, at => at).filter(at => progress[at].metres > 0)
  if figures.size != places.size {
    fail bad_woven("Give a figure for each of the job's {places.size} pieces.")
  }

  for i, at in places {
    if not (0 <= figures[i] <= progress[at].metres) {
      fail bad_woven("A figure can't be negative, or more than its piece.")
    }

    progress[at].woven = figures[i]
  }

  if progress.all(piece => piece.is_finished()) { fail bad_woven("That leaves nothing to rebook.") }
  progress
}

fn shrink(edit state: State, key: JobKey, job: Job, kept: Metres, today: Date) {
  if kept == 0 { return state.jobs.remove(key) }

  var schedule = job.schedule
  if job.returned is none {
    next_van = van.first_call_after(timetable_of(state, job), today)
    if next_van < schedule.collection { schedule.collection = next_van }
    schedule.days = schedule.days.filter(day => day <= today)
  }

  state.jobs.put(key, Job { ..job, metres: kept, schedule })
}

fn timetable_of(state: State, job: Job) -> Timetable {
  state.rounds.get(job.round)?.weekdays else panic("a round is never removed")
}

// If the rest can't be back by `wanted_by`, it's planned to finish as early as it can.
fn plan_rest(state: State, rest: Wanted, today: Date, still_overdue: Text?) -> Plan {
  booking.plan(state, rest, today, still_overdue) catch :too_late(earliest) {
    booking.plan(state, Wanted { ..rest, wanted_by: earliest }, today, still_overdue)
  }
}

// Returns the id of each weaver's new job.
fn add_jobs(
  edit state: State,
  edit tx: Tx,
  rebooked: JobKey,
  bookings: [Booking],
) -> Map<Text, Text> {
  ids = Map.of(bookings, each => (each.weaver, tx.new_id()))
  for each in bookings {
    weaver = state.weavers.get(each.weaver) else panic("a plan books stored weavers")
    job = Job {
      round: weaver.round,
      metres: each.metres,
      schedule: each.schedule,
      rebooked_to: each.weaver,
    }

    state.jobs.insert((rebooked.0, ids[each.weaver]), job)
  }

  ids
}

fn in_jobs(pieces: [List<Piece>], ids: Map<Text, Text>) -> List<List<JobPiece>> {
  pieces.map(of_length => of_length.map(piece => JobPiece {
    job: ids[piece.weaver],
    metres: piece.metres,
  }))
}

// Takes what's `left` of each length out of the job's piece of it.
fn without_rest(pieces: [List<JobPiece>], job: Str, left: [Metres]) -> List<List<JobPiece>> {
  List.filled_by(pieces.size, at => shortened(pieces[at], job, left[at]))
}

fn shortened(pieces: [JobPiece], job: Str, by: Metres) -> List<JobPiece> {
  if by == 0 { return copy pieces }

  var others = pieces.filter(piece => piece.job != job)
  kept = part_in(pieces, job) - by
  if kept != 0 { others.push(JobPiece { job, metres: kept }) }
  others
}

// `places` says which length each list in `added` belongs to.
fn with_added(
  take pieces: List<List<JobPiece>>,
  places: [Int],
  added: [List<JobPiece>],
) -> List<List<JobPiece>> {
  for i, at in places { pieces[at].extend(added[i]) }

  pieces
}

fn last_collection(state: State, id: Str, today: Date) -> Date {
  collections = state.jobs.all().under(id).to_list().map(((_, job)) => {
    is_overdue = job.returned is none and job.schedule.collection < today
    if is_overdue {
      van.first_call_after(timetable_of(state, job), today)
    } else {
      job.schedule.collection
    }
  })

  collections.max() else panic("an order has a job")
}
