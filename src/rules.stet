// The checks that every change to the stored data has to pass, with a function for each rule of
// NOTES.md. Rules 9 and 12 aren't about how rows change, so their claims are in src/access.stet and
// src/sheets.stet.
//
// Every check runs on every write. If a `proved require` follows it, no route can fail it, given
// any condition on that line. Where there's none, it's only checked.
part of state

import server/saved_state { Tx }
import ./access
import ./changes {
  all_changed_rounds, all_new_jobs, all_new_orders, all_opened_jobs, all_revised_orders,
  all_saved_orders, are_same_weavers, is_revised, is_same_work,
}
import ./job_rules
import ./validity { are_due_in_time, is_valid }

pub State is saved_state.Stored {
  keeps_members = true

  fn rules(before: State, after: State, edit tx: Tx) {
    // A new table won't compile until it's listed here.
    State { rounds: _, weavers: _, offers: _, orders: _, jobs: _, managers: _ } = after
    today = time.date(tx.now)

    // The log names the first check that fails, so who may change what comes before the details.
    check_roles(before, after, edit tx)
    check_own_days(before, after, edit tx)
    check_round_changes(before, after, edit tx)
    check_what_stays(before, after, edit tx)
    check_what_is_fixed(before, after, edit tx, today)
    check_other_jobs(before, after, edit tx)

    check_lengths(before, after, edit tx)
    check_matching_sets(before, after, edit tx)
    check_dates(before, after, edit tx, today)
    check_vans(before, after, edit tx, today)
    check_looms(before, after, edit tx)
    check_days(before, after, edit tx, today)
    check_who_gets_work(before, after, edit tx, today)

    // Every change keeps true what some of those proofs suppose. Keep these lines here, since a
    // function only passes its helpers' proofs on to the routes if it has one of its own.
    proved require if starts_valid(before, tx) { is_valid(after) }
    proved require if starts_due_in_time(before, tx) { are_due_in_time(after) }
  }
}

// Some proofs rest on the rows that a change doesn't read, so they suppose one of these two. Only
// the tests that break a rule on purpose skip their proofs.
spec fn starts_valid(before: State, tx: Tx) -> Bool { not tx.skips_proof and is_valid(before) }

spec fn starts_due_in_time(before: State, tx: Tx) -> Bool {
  not tx.skips_proof and are_due_in_time(before)
}

// Where a check covers both new and revised orders, more is proved of a change that places one.
spec fn places_an_order(before: State, after: State, tx: Tx) -> Bool {
  not tx.skips_proof and any id: Text {
    before.orders.row(id) is none and after.orders.row(id) is not none
  }
}

// ## The rules of NOTES.md

// Rule 1. A new order's jobs are all new, and looking at just those lets its proof suppose nothing.
fn check_lengths(before: State, after: State, edit tx: Tx) {
  add_up = all_saved_orders(
    before,
    after,
    (id, order) => job_rules.is_all_in_jobs(after, id, order),
  )
    and all_revised_orders(
      before,
      after,
      (id, order) => job_rules.jobs_have_their_shares(after, id, order),
    )
    and all_new_jobs(
      before,
      after,
      (key, order, job) => before.orders.has(key.0) or job_rules.is_its_share(key.1, order, job),
    )
  tx.guard_rule("the assigned lengths add up to the order", add_up)
  proved require if places_an_order(before, after, tx) or starts_valid(before, tx) { add_up }
}

// Rule 2
fn check_matching_sets(before: State, after: State, edit tx: Tx) {
  sets_match = all_saved_orders(before, after, (_, order) => job_rules.keeps_sets_together(order))
  tx.guard_rule("a matching set is in one job", sets_match)
  proved require if places_an_order(before, after, tx) or starts_valid(before, tx) { sets_match }
}

// Rule 3. The first check also holds a new job to its order's date, for rule 4.
fn check_vans(before: State, after: State, edit tx: Tx, today: Date) {
  fit_the_van =
    all_new_jobs(before, after, (_, order, job) => job_rules.fits_the_van(after, order, job, today))
  kept_fit_the_van =
    tx.keeps_rule("weaving is between a delivery and a collection, by the quoted date", fit_the_van)
  proved require kept_fit_the_van

  have_vans =
    all_opened_jobs(before, after, (_, _, job) => job_rules.has_coming_vans(after, job, today))
  kept_have_vans = tx.keeps_rule("a job is only opened if its coming vans still run", have_vans)
  proved require kept_have_vans
}

// Rule 4, along with `check_vans`. The last check is that a new order meets its `wanted_by`.
fn check_dates(before: State, after: State, edit tx: Tx, today: Date) {
  wait_for_cloth = all_revised_orders(
    before,
    after,
    (id, order) => job_rules.are_back_by(after, id, order.quote, today),
  )
  kept_wait_for_cloth =
    tx.keeps_rule("a new date is never before the van can collect all of the cloth", wait_for_cloth)
  proved require kept_wait_for_cloth

  are_collected = all_opened_jobs(before, after, (key, order, job) => {
    not before.jobs.has(key) or job_rules.is_back_by(after, job, order.quote, today)
  })

  tx.guard_rule("a job is only opened again if it can be back by its order's date", are_collected)
  proved require if starts_due_in_time(before, tx) { are_collected }

  vans_stay = all_changed_rounds(
    before,
    after,
    (id, round) => job_rules.keeps_needed_vans(before, id, round.weekdays, today),
  )
  kept_vans_stay = tx.keeps_rule("a round keeps the vans that its overdue cloth needs", vans_stay)
  proved require kept_vans_stay

  are_in_time = all_new_orders(before, after, (_, order) => job_rules.is_in_time(order))
  kept_are_in_time =
    tx.keeps_rule("an order is first quoted by the date that it's wanted", are_in_time)
  proved require kept_are_in_time
}

// Rule 5
fn check_days(before: State, after: State, edit tx: Tx, today: Date) {
  days_are_offered = all_opened_jobs(
    before,
    after,
    (key, _, job) => job_rules.offers_all_days(after, weaver_of(key, job), job),
  )
    and after.offers.all_changes(
      before.offers,
      (id, _, _) => job_rules.offers_booked_days(after, id),
    )
  tx.guard_rule("a booked day is on offer", days_are_offered)
  proved require if starts_valid(before, tx) { days_are_offered }

  // Taking back a return puts the job's past days back on offer. It mustn't do that to the rest.
  were_offered = all_opened_jobs(before, after, (key, _, job) => {
    not before.jobs.has(key)
      or job_rules.offers_coming_days(before, weaver_of(key, job), job, today)
  })

  kept_were_offered =
    tx.keeps_rule("a job is only opened again if its coming days were on offer", were_offered)
  proved require kept_were_offered

  are_alone =
    all_opened_jobs(before, after, (key, _, job) => job_rules.has_loom_to_itself(after, key, job))
  tx.guard_rule("a loom has one job at a time", are_alone)
  proved require if starts_valid(before, tx) { are_alone }

  // A later return may change the pace, but that doesn't move a booking. Rebooking plans with the
  // pace that's left once the old job has shrunk. That case is only checked, since a proof doesn't
  // know that adding jobs leaves a walk over the returns as it was.
  have_time = all_new_jobs(before, after, (key, _, job) => {
    if before.orders.has(key.0) {
      job_rules.keeps_pace(after, key, job)
    } else {
      job_rules.keeps_pace(before, key, job)
    }
  })

  tx.guard_rule("a job has enough days for its weaver's pace", have_time)
  proved require if places_an_order(before, after, tx) { have_time }

  none_is_away = all_new_jobs(
    before,
    after,
    (key, _, job) => after.weavers.get(weaver_of(key, job))?.away_until is not some(last)
      or job.schedule.days.all(day => last < day),
  )
  kept_none_is_away = tx.keeps_rule("a new job has no day when its weaver is away", none_is_away)
  proved require kept_none_is_away
}

// Rule 6
fn check_looms(before: State, after: State, edit tx: Tx) {
  looms_suit = all_opened_jobs(
    before,
    after,
    (key, order, job) => after.weavers.get(weaver_of(key, job)) is some(weaver)
      and job_rules.suits(weaver, order, job),
  )
    and after.weavers.all_changes(
      before.weavers,
      (id, _, row) => row is some(weaver) and job_rules.suits_open_jobs(after, id, weaver),
    )
  tx.guard_rule("a job suits its weaver's loom and round", looms_suit)
  proved require if starts_valid(before, tx) { looms_suit }
}

// Rule 7, for a weaver's days. `check_roles` covers their work, and src/privacy.stet what's seen.
fn check_own_days(before: State, after: State, edit tx: Tx) {
  are_own_days = after.offers.all_changes(
    before.offers,
    (weaver, _, _) => access.may_set_days(tx.user_id, tx.role, weaver),
  )
  kept_are_own_days = tx.keeps_rule("only a weaver or the manager changes their days", are_own_days)
  proved require kept_are_own_days
}

// Rule 8, and the same for a weaver who has left.
fn check_who_gets_work(before: State, after: State, edit tx: Tx, today: Date) {
  none_is_overdue =
    all_new_jobs(before, after, (key, _, job) => not before.is_overdue(weaver_of(key, job), today))
  kept_none_is_overdue = tx.keeps_rule("an overdue weaver gets no new work", none_is_overdue)
  proved require kept_none_is_overdue

  are_active = all_new_jobs(
    before,
    after,
    (key, _, job) => after.weavers.get(weaver_of(key, job))?.is_active == true,
  )
  kept_are_active = tx.keeps_rule("a closed account gets no new work", are_active)
  proved require kept_are_active
}

// Rule 10. A refused rebooking saves nothing, so it never gets here.
fn check_other_jobs(before: State, after: State, edit tx: Tx) {
  others_stay = after.jobs.all_changes(before.jobs, (key, old_job, _) => {
    old_job is none
      or not is_revised(before, after, key.0)
      or after.jobs.all_changes(
        before.jobs,
        (other_key, other, _) => other is none or other_key == key,
      )
  })

  kept_others_stay = tx.keeps_rule("rebooking one job never changes another", others_stay)
  proved require kept_others_stay
}

// Rule 11. `check_roles` covers who may do it.
fn check_round_changes(before: State, after: State, edit tx: Tx) {
  change_alone = all_changed_rounds(before, after, (id, _) => {
    is_same_work(before, after)
      and are_same_weavers(before, after)
      and after.offers.all_changes(before.offers, (_, _, _) => false)
      and after.rounds.all_changes(before.rounds, (other, _, _) => other == id)
  })

  kept_change_alone = tx.keeps_rule("changing a round changes nothing else", change_alone)
  proved require kept_change_alone
}

// ## What those rules rest on

// These are only checked, since a proof doesn't know that `tx.role` is the route's caller's.
fn check_roles(before: State, after: State, edit tx: Tx) {
  (is_staff, is_manager) = (tx.role >= access.sales_role, tx.role >= access.manager_role)
  tx.guard_rule("only staff change orders and jobs", is_staff or is_same_work(before, after))

  is_same_mill =
    are_same_weavers(before, after) and after.rounds.all_changes(before.rounds, (_, _, _) => false)
  tx.guard_rule("only the manager changes weavers and rounds", is_manager or is_same_mill)

  keeps_returns = after.jobs.all_changes(before.jobs, (_, old_job, new_job) => {
    old_job?.returned is none or new_job?.returned is not none
  })

  tx.guard_rule("only the manager takes back a return", is_manager or keeps_returns)

  revises_nothing = all_revised_orders(before, after, (_, _) => false)
  tx.guard_rule("only the manager revises an order", is_manager or revises_nothing)
}

// Rule 9 goes by the managers' numbers, and weavers and jobs refer to their rounds.
fn check_what_stays(before: State, after: State, edit tx: Tx) {
  managers_are_fixed = after.managers.all_old_rows(before.managers, _ => false)
  kept_managers_are_fixed = tx.keeps_rule("a manager's number never changes", managers_are_fixed)
  proved require kept_managers_are_fixed

  rounds_stay = after.rounds.all_changes(before.rounds, (_, _, row) => row is not none)
  kept_rounds_stay = tx.keeps_rule("a round is never removed", rounds_stay)
  proved require kept_rounds_stay

  is_on_a_round = after.weavers.all_changes(
    before.weavers,
    (_, _, row) => row is some(weaver) and after.rounds.has(weaver.round),
  )
  tx.guard_rule("a weaver is always on a round", is_on_a_round)
  proved require if starts_valid(before, tx) { is_on_a_round }
}

// The other checks look at an order as it's made or revised, and at a job as it's made or opened
// again, which is enough given these two.
fn check_what_is_fixed(before: State, after: State, edit tx: Tx, today: Date) {
  orders_are_fixed = after.orders.all_changes(
    before.orders,
    (id, old_order, new_order) => match (old_order, new_order) {
      (some(was), some(order)) => order == Order {
        ..was,
        pieces: order.pieces,
        quote: order.quote,
        first_quote: was.first_quoted(),
      }
      (none, _) => new_order?.first_quote is none
      (some(_), none) => after.jobs.count_under(id) == 0
    },
  )
  kept_orders_are_fixed = tx.keeps_rule(
    "only an order's pieces and date change, and it's only removed with its jobs",
    orders_are_fixed,
  )
  proved require kept_orders_are_fixed

  jobs_are_fixed = after.jobs.all_changes(
    before.jobs,
    ((id, _), old_job, new_job) => match (old_job, new_job) {
      (some(was), some(job)) => job == Job { ..was, returned: job.returned }
        or (is_revised(before, after, id) and job_rules.is_cut_short(after, was, job, today))
      (none, _) => after.orders.has(id)
        and new_job?.returned is none
        and (not before.orders.has(id) or is_revised(before, after, id))
      (some(was), none) => (not after.orders.has(id) and today < was.schedule.delivery)
        or is_revised(before, after, id)
    },
  )
  kept_jobs_are_fixed = tx.keeps_rule(
    "unless its order is revised, a job comes and goes with it, and only its return changes",
    jobs_are_fixed,
  )
  proved require kept_jobs_are_fixed
}
