// What's true of all the stored rows, which the proofs of some rules need. `State.rules` proves
// that every change keeps it true. Nothing checks it as the server runs.
import ./state { Job, JobKey, State, weaver_of }

pub spec fn is_valid(state: State) -> Bool {
  (every id: Text {
    if state.weavers.row(id) is some(weaver) { state.rounds.row(weaver.round) is not none }
  })
    and every key: JobKey {
      if state.jobs.row(key) is some(job) { is_supported(state, key, job) }
    }
}

// A job has its order and its weaver, and doesn't end before it starts. While it's open, it suits
// that weaver's loom and round, and its days are on offer.
spec fn is_supported(state: State, key: JobKey, job: Job) -> Bool {
  state.orders.row(key.0) is some(order)
    and state.weavers.row(weaver_of(key, job)) is some(weaver)
    and job.schedule.days[0] <= job.schedule.days[job.schedule.days.size - 1]
    and if job.returned is none {
      job.round == weaver.round
        and weaver.loom.width == order.wanted.width
        and weaver.loom.weaves.has(order.wanted.weave)
        and every day in job.schedule.days { state.offers_day(weaver_of(key, job), day) }
    }
}

pub proof fn a_new_store_is_valid() { claim is_valid(State {}) }
