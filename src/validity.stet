// What's true of all the stored rows, which the proofs of some rules need. `State.rules` proves
// that every change keeps it true. Nothing checks it as the server runs.
import time { Date }
import ./cloth { Length }
import ./job_rules { share_of }
import ./state { Job, JobKey, JobPiece, State, weaver_of }

pub spec fn is_valid(state: State) -> Bool { are_supported(state) and orders_add_up(state) }

pub spec fn are_supported(state: State) -> Bool {
  (every id: Text {
    if state.weavers.row(id) is some(weaver) { state.rounds.row(weaver.round) is not none }
  })
    and every key: JobKey {
      if state.jobs.row(key) is some(job) { is_supported(state, key, job) }
    }
}

// A job has its order, its weaver, some cloth, and its days in order. While it's open, it suits
// that weaver's loom and round, and its days are on offer.
spec fn is_supported(state: State, key: JobKey, job: Job) -> Bool {
  state.orders.row(key.0) is some(order)
    and state.weavers.row(weaver_of(key, job)) is some(weaver)
    and job.metres > 0
    and are_in_order(job.schedule.days)
    and if job.returned is none {
      job.round == weaver.round
        and weaver.loom.width == order.wanted.width
        and weaver.loom.weaves.has(order.wanted.weave)
        and every day in job.schedule.days { state.offers_day(weaver_of(key, job), day) }
    }
}

// No job is booked for collection after its order's date. This is kept out of `is_valid` so that
// each proof supposes only what it needs. Just the check on the date of a job that's opened again
// needs this, and it needs nothing else.
pub spec fn are_due_in_time(state: State) -> Bool {
  every key: JobKey {
    if state.jobs.row(key) is some(job) {
      state.orders.row(key.0) is some(order) and job.schedule.collection <= order.quote
    }
  }
}

pub spec fn are_in_order(days: [Date]) -> Bool {
  every second in 0..days.size {
    every first in 0..second { days[first] < days[second] }
  }
}

pub proof fn neighbors_suffice(days: [Date]) {
  require every at in 1..days.size { days[at - 1] < days[at] }
  claim are_in_order(days)
}

// Each order's pieces make up its lengths, and its jobs are for just those pieces.
pub spec fn orders_add_up(state: State) -> Bool {
  every id: Text {
    if state.orders.row(id) is some(order) {
      make_up(order.pieces, order.wanted.lengths)
        and every job: Text { share_of(order.pieces, job) == state.metres_of((id, job)) }
    }
  }
}

// The pieces add up to each length, and each matching set is whole and in one job.
pub spec fn make_up(pieces: [List<JobPiece>], lengths: [Length]) -> Bool {
  pieces.size == lengths.size
    and (every at, length in lengths {
      pieces[at].sum(piece => piece.metres) == length.metres
        and every piece in pieces[at] { piece.metres > 0 }
    })
    and every a, one in lengths {
      every b, other in lengths {
        if one.matching_set is not none and one.matching_set == other.matching_set {
          pieces[a].size == 1 and pieces[b].size == 1 and pieces[a][0].job == pieces[b][0].job
        }
      }
    }
}

// What `State.rules` checks of an order that's been revised.
pub spec fn passes_the_checks(state: State, id: Text) -> Bool {
  if state.orders.row(id) is some(order) {
    job_rules.is_all_in_jobs_spec(state, id, order)
      and job_rules.jobs_have_their_shares_spec(state, id, order)
  }
}

pub proof fn implies_the_checks(state: State, id: Text) {
  require is_valid(state)
  claim passes_the_checks(state, id)
}

pub proof fn a_new_store_is_valid() { claim is_valid(State {}) and are_due_in_time(State {}) }
