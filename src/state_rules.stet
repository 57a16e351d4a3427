// The rules that every change to the store has to follow. `rules` lists them, and each is
// further down, under the same heading.
part of state

pub State is saved_state.Stored {
  keeps_members = true
  keeps_jobs = true

  // This runs after every change. If a rule is broken, nothing is saved.
  fn rules(before: State, after: State, edit tx: Tx) {
    // A new table won't compile until it's listed here, so that it isn't left with no rules.
    State { names, groups: _, roles: _, places: _, lunches: _, mail_switches: _, alarms: _ } = after

    // This rule is written out here because a function passes its helpers' `proved require` lines
    // on to the routes only if it has one of its own.
    holds = names.all_changes(before.names, (person, _, _) => person == tx.user_id)
    kept = tx.keeps_rule("nobody sets someone else's name", holds)
    proved require kept

    // People and groups
    organizer_edits_group(before, after, edit tx)
    organizer_gives_roles(before, after, edit tx)
    zone_keeps_answers(before, after, edit tx)
    leavers_drop_out(before, after, edit tx)

    // Places
    member_edits_places(before, after, edit tx)
    ticked_places_keep_names(before, after, edit tx)

    // Lunches
    member_edits_lunches(before, after, edit tx)
    changes_only_today(before, after, edit tx)
    final_lunches_stay(before, after, edit tx)
    gives_own_answer(before, after, edit tx)
    gives_own_absence(before, after, edit tx)
    raises_revision(before, after, edit tx)
    host_confirms(before, after, edit tx)
    others_only_take_over(before, after, edit tx)

    // Mail
    sets_own_switch(before, after, edit tx)
    alarms_remember(before, after, edit tx)
  }
}

// ## People and groups

fn organizer_edits_group(before: State, after: State, edit tx: Tx) {
  holds =
    after.groups.all_changes(before.groups, (group, _, _) => before.may_run(group, tx.user_id))
  kept = tx.keeps_rule("only an organizer changes a group", holds)
  proved require kept
}

fn organizer_gives_roles(before: State, after: State, edit tx: Tx) {
  holds = after.roles.all_changes(before.roles, (key, _, role) => {
    before.may_run(key.0, tx.user_id) or (key.1 == tx.user_id and role != :organizer)
  })

  kept = tx.keeps_rule("only an organizer promotes or removes people", holds)
  proved require kept
}

fn zone_keeps_answers(before: State, after: State, edit tx: Tx) {
  holds = after.groups.all_changes(before.groups, (group, old_row, new_row) => {
    old_group = old_row?.read(private_rows.read_as(group)) else return true
    new_group = new_row?.read(private_rows.read_as(group)) else return true
    (old_day, new_day) = (old_group.day_at(tx.now), new_group.day_at(tx.now))
    if old_group.zone == new_group.zone or old_day == new_day { return true }
    (was, is_now) = (before.lunch_on(group, old_day), after.lunch_on(group, new_day))
    is_now.plan == was.plan and is_now.staying_in == was.staying_in
  })

  kept = tx.keeps_rule("a change of zone leaves today's answers alone", holds)
  proved require kept
}

// Otherwise their partner would eat alone.
fn leavers_drop_out(before: State, after: State, edit tx: Tx) {
  holds = after.roles.all_changes(before.roles, (key, _, role) => {
    if role is not none { return true }
    todays = after.todays_lunch(key.0, tx.now) else return true
    todays.is_final(tx.now) or not todays.plan.any(seat => seat.answer.person == key.1)
  })

  kept = tx.keeps_rule("whoever leaves drops out of a lunch that isn't final", holds)
  proved require kept
}

// ## Places

fn member_edits_places(before: State, after: State, edit tx: Tx) {
  holds =
    after.places.all_changes(before.places, (key, _, _) => before.roles.has((key.0, tx.user_id)))
  kept = tx.keeps_rule("only a group's members change its places", holds)
  proved require kept
}

// Otherwise they could be sent somewhere that they didn't tick.
fn ticked_places_keep_names(before: State, after: State, edit tx: Tx) {
  holds = after.places.all_changes(before.places, (key, old_row, new_row) => {
    (group, id) = key
    was = old_row?.read(private_rows.read_as(group)) else return true
    new_row?.read(private_rows.read_as(group))?.is_called(was.name) == true
      or not after.has_seat_today(
        group,
        tx.now,
        seat => seat.answer.person != tx.user_id and seat.answer.accepts(id),
      )
  })

  kept = tx.keeps_rule("a place that someone else has ticked keeps its name", holds)
  proved require kept
}

fn State.has_seat_today(self, group: Str, now: Moment, is_wanted: fn(Seat) -> Bool) -> Bool {
  @todays_lunch(group, now) is some(todays) and todays.plan.any(is_wanted)
}

// ## Lunches

fn member_edits_lunches(before: State, after: State, edit tx: Tx) {
  holds =
    after.lunches.all_changes(before.lunches, (key, _, _) => before.roles.has((key.0, tx.user_id)))
  kept = tx.keeps_rule("only a group's members change its lunches", holds)
  proved require kept
}

// The rest of these rules test each lunch that changed.
data LunchChange { group_id: Text, group: Group, day: time.Date, before: Lunch, after: Lunch }

fn all_lunch_changes(before: State, after: State, passes: fn(LunchChange) -> Bool) -> Bool {
  after.lunches.all_changes(before.lunches, (key, old_row, new_row) => {
    (group_id, day) = key
    reader = private_rows.read_as(group_id)

    // A deleted group's lunches go with it.
    group = after.groups.get(group_id)?.read(reader) else return true
    was = old_row?.read(reader) else Lunch()
    is_now = new_row?.read(reader) else Lunch()
    passes(LunchChange { group_id, group, day, before: was, after: is_now })
  })
}

fn LunchChange.keeps_plan(self) -> Bool {
  @after.plan == @before.plan and @after.revision == @before.revision
}

fn changes_only_today(before: State, after: State, edit tx: Tx) {
  holds = all_lunch_changes(before, after, change => change.day == change.group.day_at(tx.now))
  kept = tx.keeps_rule("only today's lunch is changed", holds)
  proved require kept
}

fn final_lunches_stay(before: State, after: State, edit tx: Tx) {
  holds = all_lunch_changes(before, after, change => not change.before.is_final(tx.now))
  kept = tx.keeps_rule("a lunch that's final never changes", holds)
  proved require kept
}

fn gives_own_answer(before: State, after: State, edit tx: Tx) {
  holds = all_lunch_changes(before, after, change => {
    has_only_answers_of(tx.user_id, change, person => after.roles.has((change.group_id, person)))
  })

  kept = tx.keeps_rule("nobody answers for someone else", holds)
  proved require kept
}

// Someone's answer may go with them if they're removed from the group.
fn has_only_answers_of(person: Str, change: LunchChange, is_member: fn(Str) -> Bool) -> Bool {
  (before, after) = (change.before.plan, change.after.plan)
  after.all(
    seat => seat.answer.person == person or before.any(other => other.answer == seat.answer)
  )
    and before.all(
      seat => seat.answer.person == person
        or not is_member(seat.answer.person)
        or after.any(other => other.answer == seat.answer)
    )
}

fn gives_own_absence(before: State, after: State, edit tx: Tx) {
  holds = all_lunch_changes(before, after, change => {
    has_only_absence_of(tx.user_id, change, person => after.roles.has((change.group_id, person)))
  })

  kept = tx.keeps_rule("nobody says whether someone else is staying in", holds)
  proved require kept
}

fn has_only_absence_of(person: Str, change: LunchChange, is_member: fn(Str) -> Bool) -> Bool {
  (before, after) = (change.before.staying_in, change.after.staying_in)
  (before + after).all(
    other => other == person or not is_member(other) or after.has(other) == before.has(other)
  )
}

fn raises_revision(before: State, after: State, edit tx: Tx) {
  holds = all_lunch_changes(before, after, change => {
    change.keeps_plan() or change.after.revision > change.before.revision
  })

  kept = tx.keeps_rule("a changed plan has a new revision", holds)
  proved require kept
}

fn host_confirms(before: State, after: State, edit tx: Tx) {
  holds = all_lunch_changes(before, after, change => {
    confirms = change.after.is_confirmed() and not change.before.is_confirmed()
    not confirms or (change.before.host == tx.user_id and change.keeps_plan())
  })

  kept = tx.keeps_rule("only the host confirms, and only the plan as it stands", holds)
  proved require kept
}

// A lunch's own claim adds that its host is going.
fn others_only_take_over(before: State, after: State, edit tx: Tx) {
  holds = all_lunch_changes(before, after, change => {
    is_in_charge = change.before.host == tx.user_id or before.may_run(change.group_id, tx.user_id)
    takes_over = change.after.host == tx.user_id and not change.before.is_confirmed()
    change.after.host == change.before.host or is_in_charge or takes_over
  })

  kept = tx.keeps_rule("others change the host only by taking over an open lunch", holds)
  proved require kept
}

// ## Mail

// A switch goes when its member does.
fn sets_own_switch(before: State, after: State, edit tx: Tx) {
  holds = after.mail_switches.all_changes(before.mail_switches, (key, _, switch) => {
    key.1 == tx.user_id or (switch is none and not after.roles.has(key))
  })

  kept = tx.keeps_rule("nobody changes another member's mail switch", holds)
  proved require kept
}

// Otherwise a day's mail could go twice. An alarm goes when its group does.
fn alarms_remember(before: State, after: State, edit tx: Tx) {
  holds = after.alarms.all_changes(before.alarms, (group, old_alarm, new_alarm) => {
    was = old_alarm else return true
    if new_alarm is some(is_now) { is_now.remembers(was) } else { not after.groups.has(group) }
  })

  kept = tx.keeps_rule("a reminder or a request isn't forgotten", holds)
  proved require kept
}

// ## Used under several headings
// These read the rows for themselves, so that a slip in access.stet can't hide one in a route.

// A group that doesn't exist yet is run by whoever is starting it.
fn State.may_run(self, group: Str, person: Str) -> Bool {
  not @groups.has(group) or @roles.get((group, person)) == :organizer
}

fn State.lunch_on(self, group: Str, day: time.Date) -> Lunch {
  @lunches.get((group, day))?.read(private_rows.read_as(group)) else Lunch()
}

fn State.todays_lunch(self, group: Str, now: Moment) -> Lunch? {
  saved = try @groups.get(group)?.read(private_rows.read_as(group))
  @lunch_on(group, saved.day_at(now))
}
