// The rules that every change to the saved rows has to pass.
part of state

pub State is saved_state.Stored {
  keeps_members = true
  keeps_jobs = true
  staff_role = Role.clerk.rank()  // The lowest rank for an export that takes `Staff`.

  // This runs after every change, whichever mutation or job made it. If a rule is broken, nothing
  // is saved.
  fn rules(before: State, after: State, edit tx: saved_state.Tx) {
    // A new table won't compile until it's listed here, as a reminder to give it a rule.
    State {
      names: _,
      inviters: _,
      season: _,
      open_weekdays: _,
      closed_days: _,
      legs: _,
      destinations: _,
      editions: _,
      history: _,
    } = after

    guard_accounts(before, after, edit tx)
    guard_names(before, after, edit tx)

    // The rest are proved for every mutation too. That takes a `proved require` in this body, since
    // one in a helper would have to hold for any two States.
    kept_clerks = tx.keeps_rule(
      "only a clerk or the postmaster can change the schedules",
      has_same_schedules(before, after) or tx.role >= Role.clerk.rank(),
    )
    proved require kept_clerks

    kept_season = tx.keeps_rule(
      "only the postmaster can set the holiday",
      after.season == before.season or tx.role >= Role.postmaster.rank(),
    )
    proved require kept_season

    kept_publisher = tx.keeps_rule(
      "only the postmaster can publish",
      has_same_editions(before, after) or tx.role >= Role.postmaster.rank(),
    )
    proved require kept_publisher

    kept_editions =
      tx.keeps_rule("a published poster is never rewritten", keeps_editions(before, after))
    proved require kept_editions

    kept_dates = tx.keeps_rule(
      "a new edition comes next, and has the dates that the schedules give",
      editions_follow_schedules(before, after),
    )
    proved require kept_dates

    kept_fresh = tx.keeps_rule(
      "a change that publishes leaves the schedules alone",
      has_same_editions(before, after) or has_same_dates(before, after),
    )
    proved require kept_fresh

    kept_label = tx.keeps_rule(
      "an edition has its own number, and says who published it",
      editions_are_labeled(before, after, tx.user_id),
    )
    proved require kept_label

    kept_record = tx.keeps_rule(
      "every change to the schedules goes in the history",
      has_same_dates(before, after) or after.history.size() > before.history.size(),
    )
    proved require kept_record

    kept_history = tx.keeps_rule(
      "the history is only added to, in one's own name",
      history_is_honest(before, after, tx.user_id),
    )
    proved require kept_history

    kept_numbers =
      tx.keeps_rule("the history is numbered with no gaps", history_is_numbered(before, after))
    proved require kept_numbers
  }

  // A reference takes two rules, since it can be broken by saving a route or by removing a leg.
  fn invariants(before: State, after: State, edit checks: saved_state.Checks) {
    legs_exist = after.destinations.all_new_values(
      before.destinations,
      saved => saved.plan,
      plan => after.has_legs(plan),
    )
    kept_routes = checks.keeps_rule("a route's legs exist", legs_exist)
    proved require kept_routes

    used_legs_stay = after.legs.all_changes(
      before.legs,
      (id, _, leg) => leg is not none or after.routes_with(id) == 0,
    )
    kept_legs = checks.keeps_rule("a leg that's on a route isn't removed", used_legs_stay)
    proved require kept_legs
  }
}

// ## Accounts and names

fn guard_accounts(before: State, after: State, edit tx: saved_state.Tx) {
  only_own_name =
    after.names.all_changes(before.names, (member_id, _, _) => member_id == tx.user_id)
  tx.guard_rule(
    "a trainee can't set someone else's name",
    only_own_name or tx.role >= Role.clerk.rank(),
  )

  only_own_invitations = after.inviters.all_changes(before.inviters, (_, _, inviter_id) => {
    inviter_id is none or inviter_id == tx.user_id
  })

  tx.guard_rule("nobody puts an invitation in someone else's name", only_own_invitations)
}

// Unique indexes would keep the server from starting on rows that already have such names.
fn guard_names(before: State, after: State, edit tx: saved_state.Tx) {
  legs_differ = after.legs.all_new_values(
    before.legs,
    leg => leg.service.name,
    name => after.legs.count_by(it => it.name, labels.key_of(name)) == 1,
  )
  destinations_differ = after.destinations.all_new_values(
    before.destinations,
    saved => saved.plan.name,
    name => after.destinations.count_by(it => it.name, labels.key_of(name)) == 1,
  )
  tx.guard_rule(
    "no leg or destination is given a name that reads like another's",
    legs_differ and destinations_differ,
  )
}

// ## Schedules

fn has_same_schedules(before: State, after: State) -> Bool {
  after.open_weekdays == before.open_weekdays
    and after.closed_days.all_changes(before.closed_days, (_, _, _) => false)
    and after.legs.all_changes(before.legs, (_, _, _) => false)
    and after.destinations.all_changes(before.destinations, (_, _, _) => false)
}

// The dates come from the schedules and the holiday.
fn has_same_dates(before: State, after: State) -> Bool {
  has_same_schedules(before, after) and after.season == before.season
}

// ## Editions

fn has_same_editions(before: State, after: State) -> Bool {
  after.editions.all_changes(before.editions, (_, _, _) => false)
}

fn keeps_editions(before: State, after: State) -> Bool {
  after.editions.all_old_rows(before.editions, _ => false)
}

fn editions_follow_schedules(before: State, after: State) -> Bool {
  after.editions.all_changes(before.editions, (number, _, edition) => {
    number == before.editions.size() + 1 and edition?.poster == poster.draft(before.schedules())
  })
}

fn editions_are_labeled(before: State, after: State, user_id: Str) -> Bool {
  after.editions.all_changes(before.editions, (number, _, edition) => {
    edition?.number == number and edition?.publisher_id == user_id
  })
}

// ## History

fn history_is_honest(before: State, after: State, user_id: Str) -> Bool {
  after.history.all_old_rows(before.history, _ => false)
    and after.history.all_new_values(before.history, row => row.owner, id => id == user_id)
}

fn history_is_numbered(before: State, after: State) -> Bool {
  after.history.all_changes(before.history, (number, _, _) => {
    before.history.size() < number <= after.history.size()
  })
}
