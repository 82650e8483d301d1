// Takes unfinished cloth out of a job, and books it again as new jobs of the same order.
import error
import json { Json }
import time { Date }
import server/saved_state { Tx }
import ./access
import ./booking { are_new_jobs_alone }
import ./cloth { Metres }
import ./days
import ./job_rules { is_cut_short, share_of }
import ./keeping { Progress }
import ./planning { Booking, Plan, Wanted }
import ./remainder { is_rest_of }
import ./requoting { is_requoted }
import ./state { Job, JobKey, Order, State, Weaver, weaver_of }
import ./validity { are_supported, is_valid, make_up }
import ./van
import ./candidates { can_be_saved }

pub data Rebooking is Json { woven: List<Metres>?, away_until: Date?, yarn_ready: Date? }

// A refusal may come after some edits, so the caller has to fail its change.
pub fn rebook(edit state: State, edit tx: Tx, key: JobKey, asked: Rebooking) {
  spec before = old state
  spec now = time.date(old tx.now)
  claim tx.now == old tx.now and tx.user_id == old tx.user_id and tx.role == old tx.role
  claim identical(state, State {
    ..before,
    weavers: state.weavers,
    offers: state.offers,
    orders: state.orders,
    jobs: state.jobs,
  })

  claim every id: Text {
    identical(state.offers.row(id), before.offers.row(id))
      or access.may_set_days(tx.user_id, tx.role, id)
  }

  claim if succeeds {
    is_requoted(state, before, key.0, now) and state.orders.row(key.0) != before.orders.row(key.0)
  }

  claim if succeeds {
    before.jobs.row(key) is some(was)
      and (state.jobs.row(key) is not some(job) or is_cut_short(state, was, job, now))
  }

  // Cloth that has come back is only taken off the books by the manager's own figures.
  claim if succeeds {
    every any_key: JobKey {
      if before.jobs.row(any_key) is some(was) and was.returned is not none {
        state.jobs.row(any_key) == was or (any_key == key and asked.woven is not none)
      }
    }
  }

  // An absence is remembered until it's replaced.
  claim if succeeds and before.jobs.row(key) is some(was) {
    every id: Text {
      if id == weaver_of(key, was) and asked.away_until is not none {
        before.weavers.row(id) is some(weaver)
          and state.weavers.row(id) == Weaver { ..weaver, away_until: asked.away_until }
      } else {
        state.weavers.row(id) == before.weavers.row(id)
      }
    }
  }

  // No other job changes, and nor do its pieces.
  claim if succeeds {
    every other: JobKey {
      other == key
        or identical(state.jobs.row(other), before.jobs.row(other))
        or (before.jobs.row(other) is none
          and other.0 == key.0
          and is_sound(state, other, now)
          and state.jobs.row(other) is some(job)
          and not before.is_overdue_spec(weaver_of(other, job), now))
    }
  }

  claim if succeeds { keeps_other_pieces(state, before, key) }
  claim if succeeds and is_valid(before) { is_valid(state) }
  claim if succeeds and is_valid(before) { validity.passes_the_checks(state, key.0) }

  claim if succeeds and is_valid(before) { are_new_jobs_alone(state, before) }

  today = time.date(tx.now)
  job = error.found(state.jobs.get(key))
  order = state.orders.get(key.0) else panic("a job has an order")
  left = left_of(order, key, job, asked.woven, today)

  weaver = weaver_of(key, job)
  still_overdue: Text? = if state.is_overdue(weaver, today) { weaver } else { none }
  shrink(edit state, key, job, job.metres - left.sum(), today)
  if asked.away_until is some(last) {
    days.set_away(edit state, access.writer(tx), weaver, today, last)
  }

  spec shrunk = state
  proof remainder.is_within_share(left, order, key.1)
  prove every id: Text {
    if before.is_overdue_spec(id, today) {
      still_overdue == id or shrunk.is_overdue_spec(id, today)
    }
  }

  prove if is_valid(before) {
    are_supported(shrunk) and make_up(order.pieces, order.wanted.lengths)
  }

  yarn_ready = candidates.first_yarn_day(asked.yarn_ready, today)
  rest = Wanted {
    ..order.wanted,
    lengths: remainder.lengths_of(order.wanted.lengths, left),
    yarn_ready: van.later(order.wanted.yarn_ready, yarn_ready),
    wanted_by: order.quote,
  }

  made = plan_rest(state, rest, today, still_overdue)
  book_rest(edit state, edit tx, key, order, left, rest, made, today)
  prove if is_valid(before) { validity.orders_add_up(state) }
  proof if is_valid(before) { validity.implies_the_checks(state, key.0) }
}

spec fn keeps_other_pieces(after: State, before: State, key: JobKey) -> Bool {
  before.orders.row(key.0) is some(was)
    and after.orders.row(key.0) is some(order)
    and remainder.keeps_other_pieces(order.pieces, was.pieces, key.1)
}

// The job is open, fits the van, and suits an active weaver who isn't away.
spec fn is_sound(state: State, key: JobKey, today: Date) -> Bool {
  state.jobs.row(key) is some(job)
    and job.returned is none
    and state.orders.row(key.0) is some(order)
    and job_rules.fits_the_van(state, order, job, today)
    and state.weavers.row(weaver_of(key, job)) is some(weaver)
    and weaver.is_active
    and (every day in job.schedule.days { not weaver.is_away_on(day) })
    and job_rules.suits(weaver, order, job)
}

// Returns how much of each of the order's lengths has to be woven again.
fn left_of(order: Order, key: JobKey, job: Job, woven: List<Metres>?, today: Date) -> List<Metres> {
  claim if succeeds { is_rest_of(result, order, key.1) }
  claim if job.returned is not none and woven is none { fails }

  if job.returned is not none and woven is none {
    fail bad_woven("That job has been returned, so say how much of it is good.")
  }

  progress = progress_of(order, key.1, woven)
  is_waiting = job.returned is none and today < job.schedule.first_day()
  if is_waiting and progress.any(piece => piece.woven > 0) {
    fail error.conflict("That job's first day is still to come.", code: "not_started")
  }

  progress.map(piece => piece.metres - keeping.kept_of(piece, progress))
}

fn bad_woven(why: error.Sentence) -> error.Error { error.bad_request(why, code: "bad_woven") }

// Returns the job's progress on each of the order's lengths. `woven` only has a figure for those
// that the job has a piece of.
fn progress_of(order: Order, job: Str, woven: List<Metres>?) -> List<Progress> {
  claim if succeeds {
    result.size == order.pieces.size and every at, piece in result {
      piece.metres == job_rules.part_of_spec(order.pieces[at], job)
        and piece.matching_set == order.wanted.lengths[at].matching_set
    }
  }

  var progress = List.filled_by(order.pieces.size, at => Progress {
    metres: remainder.part_of(order.pieces[at], job),
    matching_set: order.wanted.lengths[at].matching_set,
    woven: 0,
  })

  figures = woven else return progress
  places = remainder.places_of(progress.map(piece => piece.metres))
  if figures.size != places.size {
    fail bad_woven("Give one figure for each of the job's pieces.")
  }

  for i, at in places {
    if not (0 <= figures[i] <= progress[at].metres) {
      fail bad_woven("A figure can't be negative, or more than its piece.")
    }

    progress[at].woven = figures[i]
  }

  if progress.all(piece => piece.is_finished()) { fail bad_woven("That leaves nothing to rebook.") }
  progress
}

fn shrink(edit state: State, key: JobKey, job: Job, kept: Metres, today: Date) {
  proved require state.jobs.row(key) == job
  claim identical(state, State { ..old state, jobs: state.jobs })
  claim state.jobs.differs_only_at((old state).jobs, key) and state.metres_of(key) == kept
  claim if state.jobs.row(key) is some(shrunk) and kept < job.metres {
    is_cut_short(state, job, shrunk, today)
  }

  claim if are_supported(old state) and kept >= 0 { are_supported(state) }

  if kept == 0 { return state.jobs.remove(key) }

  var schedule = job.schedule
  if job.returned is none {
    next_van = state.next_van_to(job, today)
    if next_van < schedule.collection { schedule.collection = next_van }
    schedule.days = schedule.days.filter(day => day <= today)
  }

  state.jobs.put(key, Job { ..job, metres: kept, schedule })
}

// If the rest can't be back by `wanted_by`, it's planned to finish as early as it can.
// `still_overdue` is a weaver who counts as overdue, though their late job may just have gone.
fn plan_rest(state: State, rest: Wanted, today: Date, still_overdue: Text?) -> Plan {
  claim before planning.plan(_, given) {
    candidates.are_the_weavers(given, state) and every candidate in given {
      candidates.has_days_unless(
        still_overdue == candidate.weaver or state.is_overdue_spec(candidate.weaver, today),
        candidate,
        state,
      )
    }
  }

  claim if succeeds { can_be_saved(result, rest, state) }
  claim if succeeds {
    every each in result.bookings {
      still_overdue != each.weaver and not state.is_overdue_spec(each.weaver, today)
    }
  }

  var weavers = candidates.all(state, today)
  if weavers.find_where(candidate => still_overdue == candidate.weaver) is some(at) {
    weavers[at].diary.days.clear()
  }

  candidates.plan_among(state, rest, weavers) catch :too_late(earliest) {
    candidates.plan_among(state, Wanted { ..rest, wanted_by: earliest }, weavers)
  }
}

// Saves the plan for what's `left` of the job at `key`, as new jobs and pieces of its order.
fn book_rest(
  edit state: State,
  edit tx: Tx,
  key: JobKey,
  order: Order,
  left: [Metres],
  rest: Wanted,
  made: Plan,
  today: Date,
) {
  proved require state.orders.row(key.0) == order and is_rest_of(left, order, key.1)
  proved require rest.lengths == remainder.lengths_of(order.wanted.lengths, left)
    and rest.width == order.wanted.width
    and rest.weave == order.wanted.weave
    and order.wanted.yarn_ready <= rest.yarn_ready
    and today < rest.yarn_ready
  proved require can_be_saved(made, rest, state)
  spec before = old state
  claim tx.now == old tx.now and tx.user_id == old tx.user_id and tx.role == old tx.role
  claim identical(state, State { ..before, orders: state.orders, jobs: state.jobs })
  claim is_requoted(state, before, key.0, today)
    and keeps_other_pieces(state, before, key)
    and left.sum() > 0

  claim every other: JobKey {
    identical(state.jobs.row(other), before.jobs.row(other))
      or (before.jobs.row(other) is none
        and other.0 == key.0
        and other != key
        and is_sound(state, other, today)
        and state.jobs.row(other) is some(job)
        and any each in made.bookings { each.weaver == weaver_of(other, job) })
  }

  // Each new job has enough days for the pace that's left once the old one has shrunk.
  claim booking.new_jobs_keep_pace(state, before)
  claim if are_supported(before) { are_supported(state) and are_new_jobs_alone(state, before) }

  claim if state.orders.row(key.0) is some(new) {
    (if make_up(order.pieces, order.wanted.lengths) { make_up(new.pieces, order.wanted.lengths) })
      and every job: Text {
        share_of(new.pieces, job) + (if job == key.1 { left.sum() } else { 0 })
          == share_of(order.pieces, job)
            + state.metres_of((key.0, job))
            - before.metres_of((key.0, job))
      }
  }

  ids = new_ids(edit tx, made.bookings, key.1)
  added = booking.add_jobs(edit state, key.0, made, ids)
  prove left.sum() > 0 by { prove left[remainder.places_of(left)[0]] > 0 }
  pieces = remainder.replace(order, key.1, left, added)
  requoting.requote(edit state, key.0, Order { ..order, pieces }, today)

  proof booking.are_booked_at_pace(state, before, key.0, rest, made.bookings, ids)
  proof if are_supported(before) {
    booking.stay_supported(state, before, key.0, rest, made.bookings, ids)
  }
}

// A removed job's id isn't in the table, but mustn't be given again either.
fn new_ids(edit tx: Tx, bookings: [Booking], old_id: Str) -> Map<Text, Text> {
  claim tx.now == old tx.now and tx.user_id == old tx.user_id and tx.role == old tx.role
  claim every weaver: Text { result.get(weaver) != old_id }

  ids = Map.of(bookings, each => (each.weaver, tx.new_id()))
  if ids.any((_, id) => id == old_id) { panic("a new id has never been used") }
  ids
}
