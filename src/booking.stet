// Saves a plan as an order's jobs and pieces.
import ./candidates { has_free_days, is_bookable }
import ./cloth { Length }
import ./job_rules { share_of }
import ./planning { Booking, Lengths, Piece, Plan, Wanted }
import ./state { Job, JobKey, JobPiece, Name, Order, State, weaver_of }
import ./validity { are_supported }

pub fn save(
  edit state: State,
  id: Str,
  customer: Name,
  cloth_name: Name,
  wanted: Wanted,
  made: Plan,
) {
  proved require made.adds_up(wanted.lengths) and made.keeps_sets_together(wanted.lengths)
  proved require every booking in made.bookings {
    is_bookable(booking, wanted, state)
      and if are_supported(state) { has_free_days(booking, state) }
  }

  claim identical(state, State { ..old state, orders: state.orders, jobs: state.jobs })
  claim (old state).orders.row(id) is none and state.orders.differs_only_at((old state).orders, id)
  claim state.orders.row(id) is some(order)
    and order.wanted == wanted
    and order.quote == made.quote
    and order.first_quote is none
    and are_in_jobs(order.pieces, made.pieces, own_ids(made))
    and validity.make_up(order.pieces, wanted.lengths)
    and job_rules.is_all_in_jobs_spec(state, id, order)
    and every job: Text {
      share_of(order.pieces, job) == state.metres_of((id, job)) - (old state).metres_of((id, job))
    }

  claim every booking in made.bookings { state.jobs.row((id, booking.weaver)) is not none }
  claim only_adds(state, old state, id, made.bookings, own_ids(made))
  claim new_jobs_keep_pace(state, old state)
  claim every key: JobKey {
    if (old state).jobs.row(key) is none and state.jobs.row(key) is some(job) {
      state.weavers.row(weaver_of(key, job)) is some(weaver)
        and every day in job.schedule.days { not weaver.is_away_on(day) }
    }
  }

  claim if validity.is_valid(old state) {
    validity.is_valid(state) and are_new_jobs_alone(state, old state)
  }

  ids = own_ids(made)
  pieces = add_jobs(edit state, id, made, ids)
  state.orders.insert(id, Order { customer, cloth_name, wanted, pieces, quote: made.quote })
  proof if are_supported(old state) {
    stay_supported(state, old state, id, wanted, made.bookings, ids)
  }
}

// Saves a plan's jobs, and returns their pieces. `ids` has the id of each weaver's job.
pub fn add_jobs(
  edit state: State,
  order: Text,
  made: Plan,
  ids: Map<Text, Text>,
) -> List<List<JobPiece>> {
  claim identical(state, State { ..old state, jobs: state.jobs })
  claim only_adds(state, old state, order, made.bookings, ids)
  claim are_in_jobs(result, made.pieces, ids)
  claim every booking in made.bookings { is_saved(booking, state, old state, order, ids) }
  claim every lengths: Lengths {
    if made.adds_up(lengths) and made.keeps_sets_together(lengths) {
      validity.make_up(result, lengths) and every job: Text {
        share_of(result, job) == state.metres_of((order, job)) - (old state).metres_of((order, job))
      }
    }
  }

  for booking in made.bookings {
    weaver = state.weavers.get(booking.weaver) else panic("a plan books stored weavers")
    id = ids[booking.weaver]
    rebooked_to: Text? = if id == booking.weaver { none } else { booking.weaver }
    job = Job {
      round: weaver.round,
      metres: booking.metres,
      schedule: booking.schedule,
      rebooked_to,
    }

    state.jobs.insert((order, id), job)
  }

  pieces = in_jobs(made.pieces, ids)
  prove every lengths: Lengths {
    if made.adds_up(lengths) {
      every job: Text {
        share_of(pieces, job) == state.metres_of((order, job)) - (old state).metres_of((order, job))
      }
    }
  } by {
    prove every job: Text {
      share_of(pieces, job) == state.metres_of((order, job)) - (old state).metres_of((order, job))
    } by {
      has_its_share(state, old state, (order, job), made, lengths, ids, pieces)
    }
  }

  pieces
}

fn in_jobs(pieces: [List<Piece>], ids: Map<Text, Text>) -> List<List<JobPiece>> {
  claim are_in_jobs(result, pieces, ids)

  pieces.map(of_length => of_length.map(piece => JobPiece {
    job: ids[piece.weaver],
    metres: piece.metres,
  }))
}

// The jobs that an order starts with have their weaver's id.
fn own_ids(made: Plan) -> Map<Text, Text> {
  claim every weaver: Text { result.get(weaver) is not some(id) or id == weaver }

  Map.of(made.bookings, booking => (booking.weaver, booking.weaver))
}

// ## Terms for the claims

// The only jobs that differ are new ones, for this order's bookings.
pub spec fn only_adds(
  after: State,
  before: State,
  order: Str,
  bookings: [Booking],
  ids: Map<Text, Text>,
) -> Bool {
  every key: JobKey {
    identical(after.jobs.row(key), before.jobs.row(key))
      or (before.jobs.row(key) is none
        and key.0 == order
        and after.jobs.row(key) is some(job)
        and any booking in bookings {
          ids.get(booking.weaver) == key.1 and is_job_for(booking, key, job, before)
        })
  }
}

pub spec fn is_job_for(booking: Booking, key: JobKey, job: Job, state: State) -> Bool {
  weaver_of(key, job) == booking.weaver
    and job.metres == booking.metres
    and job.schedule == booking.schedule
    and job.returned is none
    and state.weavers.row(booking.weaver) is some(weaver)
    and job.round == weaver.round
}

spec fn is_saved(
  booking: Booking,
  after: State,
  before: State,
  order: Text,
  ids: Map<Text, Text>,
) -> Bool {
  ids.get(booking.weaver) is some(id)
    and before.jobs.row((order, id)) is none
    and after.jobs.row((order, id)) is some(job)
    and is_job_for(booking, (order, id), job, before)
}

spec fn are_in_jobs(named: [List<JobPiece>], pieces: [List<Piece>], ids: Map<Text, Text>) -> Bool {
  named.size == pieces.size and every at, of_length in named {
    of_length.size == pieces[at].size
      and of_length.sum(piece => piece.metres) == pieces[at].sum(piece => piece.metres)
      and every i, piece in of_length {
        piece.metres == pieces[at][i].metres and ids.get(pieces[at][i].weaver) == piece.job
      }
  }
}

pub spec fn new_jobs_keep_pace(after: State, before: State) -> Bool {
  every key: JobKey {
    if before.jobs.row(key) is none and after.jobs.row(key) is some(job) {
      job_rules.keeps_pace_spec(before, key, job)
    }
  }
}

pub spec fn are_new_jobs_alone(after: State, before: State) -> Bool {
  every key: JobKey {
    if before.jobs.row(key) is none and after.jobs.row(key) is some(job) {
      every other_key: JobKey {
        if other_key != key and after.open_job(other_key, weaver_of(key, job)) is some(other) {
          job_rules.are_apart(job.schedule, other.schedule)
        }
      }
    }
  }
}

// ## Lemmas

// Two weavers can't have been given the same id, since its job only has one of them.
proof fn has_its_share(
  after: State,
  before: State,
  key: JobKey,
  made: Plan,
  lengths: [Length],
  ids: Map<Text, Text>,
  pieces: [List<JobPiece>],
) {
  require made.adds_up(lengths) and are_in_jobs(pieces, made.pieces, ids)
  require only_adds(after, before, key.0, made.bookings, ids)
  require every booking in made.bookings { is_saved(booking, after, before, key.0, ids) }
  claim share_of(pieces, key.1) == after.metres_of(key) - before.metres_of(key)

  if made.bookings.first_where(booking => ids.get(booking.weaver) == key.1) is some(own) {
    prove every at, of_length in made.pieces {
      every i, piece in of_length { (pieces[at][i].job == key.1) == (piece.weaver == own.weaver) }
    }

    prove share_of(pieces, key.1) == planning.total_for_spec(made.pieces, own.weaver)
  } else {
    prove every at, of_length in pieces {
      every i, piece in of_length { piece.job != key.1 }
    }
  }
}

pub proof fn are_booked_at_pace(
  after: State,
  before: State,
  order: Str,
  wanted: Wanted,
  bookings: [Booking],
  ids: Map<Text, Text>,
) {
  require only_adds(after, before, order, bookings, ids)
  require every booking in bookings { is_bookable(booking, wanted, before) }
  claim new_jobs_keep_pace(after, before)
}

pub proof fn stay_supported(
  after: State,
  before: State,
  id: Text,
  wanted: Wanted,
  bookings: [Booking],
  ids: Map<Text, Text>,
) {
  require are_supported(before) and only_adds(after, before, id, bookings, ids)
  require identical(after, State { ..before, orders: after.orders, jobs: after.jobs })
  require after.orders.differs_only_at(before.orders, id)
    and after.orders.row(id) is some(order)
    and order.wanted.width == wanted.width
    and order.wanted.weave == wanted.weave
    and (before.orders.row(id) is not some(was) or was.wanted == order.wanted)
  require every booking in bookings {
    is_bookable(booking, wanted, before) and has_free_days(booking, before)
  }

  claim are_supported(after)
  claim are_new_jobs_alone(after, before)

  prove every booking in bookings { validity.are_in_order(booking.schedule.days) } by {
    validity.neighbors_suffice(booking.schedule.days)
  }
}
