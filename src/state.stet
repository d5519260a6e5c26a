// What the server saves. Rows are held in memory, and each change is synced to a log on disk before
// the reply is sent.
import server/members
import server/private_rows { Private }
import server/saved_state
import server/store
import ./calendar { Calendar, Day }
import ./family { Applicant, Family, Member }
import ./game { Answer, Feat, Game }
import ./roles { Role }
import ./rules/account_rules
import ./rules/answer_rules
import ./rules/day_rules
import ./rules/family_rules
import ./rules/feat_rules
import ./rules/game_rules
import ./rules/reminder_rules
import ./rules/seat_rules
import ./rules/turn_rules

pub type UserName = Text
  where not it.is_blank() and it.char_count() <= 100, "Enter a name of up to 100 characters."

// Exports get these rows through access.stet, which keeps families apart. A Private row's
// owner is its family.
pub type State {
  // By user id. Show these to others, and not email addresses.
  pub names: store.Table<Text, UserName> = store.Table(),
  pub families: store.Table<Text, Family, store.InMemory, FamilyIndexes> = store.Table(),

  // By user id, so nobody is in two families.
  pub memberships: store.Table<Text, Member, store.InMemory, MemberIndexes> = store.Table(),
  pub applicants: store.Table<Text, Private<Applicant>, store.InMemory, ApplicantIndexes> =
    store.Table(),

  // By family and user, the name that someone had when they last left that family.
  pub former_names: store.Table<(Text, Text), UserName> = store.Table(),

  // By family and user. One stays when its person leaves, since past strikes depend on it.
  pub calendars: store.Table<(Text, Text), Private<Calendar>> = store.Table(),

  // A family's games are numbered from 1, and so are a game's feats. Each key adds to the one above
  // it: the family and the game, then the feat, and then the player. So nobody has two answers.
  pub games: store.Table<(Text, Int), Game> = store.Table(),
  pub feats: store.Table<(Text, Int, Int), Private<Feat>> = store.Table(),
  pub answers: store.Table<(Text, Int, Int, Text), Private<Answer>> = store.Table(),

  // When to next see if there's something to remind them of, for each user who has asked for that.
  pub reminders: store.Table<Text, Moment, store.InMemory, ReminderIndexes> = store.Table(),
}

pub State is store.Tables

pub data FamilyIndexes { code: store.Index<Text> }

pub FamilyIndexes is store.Indexes<Text, Family> {
  fn add_keys(edit self, _id: Text, row: Family) { @code.add_unique(row.code) }
}

pub data MemberIndexes { family: store.Index<Text>, parent_of: store.Index<Text> }

pub MemberIndexes is store.Indexes<Text, Member> {
  fn add_keys(edit self, _id: Text, member: Member) {
    @family.add(member.family_id)
    if member.role is :parent { @parent_of.add(member.family_id) }
  }
}

pub data ApplicantIndexes { family: store.Index<Text> }

pub ApplicantIndexes is store.Indexes<Text, Private<Applicant>> {
  fn add_keys(edit self, _id: Text, row: Private<Applicant>) { @family.add(row.owner) }
}

pub data ReminderIndexes { due: store.Due }

pub ReminderIndexes is store.Indexes<Text, Moment> {
  fn add_keys(edit self, _id: Text, next: Moment) { @due.add(next) }
}

pub fn State.is_member(self, user_id: Str, family_id: Str) -> Bool {
  @memberships.get(user_id)?.family_id == family_id
}

pub fn State.is_parent(self, user_id: Str, family_id: Str) -> Bool {
  @memberships.get(user_id) is some(member)
    and member.family_id == family_id
    and member.role is :parent
}

pub fn State.parent_count(self, family_id: Str) -> Int {
  // The rules and the code both go by this index, so only these claims would notice a mistake in
  // it.
  claim (result > 0) == any id: Text { @is_parent(id, family_id) }
  claim every one: Text {
    every other: Text {
      if one != other and @is_parent(one, family_id) and @is_parent(other, family_id) {
        result >= 2
      }
    }
  }

  @memberships.count_by(it => it.parent_of, family_id)
}

// Whether anyone else who is in the family is a parent, or has been one on or after that day.
pub fn State.has_other_parent_since(self, user_id: Str, family_id: Str, day: Day) -> Bool {
  claim result == any id: Text {
    id != user_id
      and @is_member(id, family_id)
      and (@is_parent(id, family_id)
        or (@memberships.row(id)?.demoted_on is some(last) and last >= day))
  }

  @memberships.all_with_key(it => it.family, family_id).to_map().any((id, member) => {
    id != user_id and (member.role is :parent or (member.demoted_on is some(last) and last >= day))
  })
}

pub fn State.member_count(self, family_id: Str) -> Int {
  claim every id: Text {
    if @is_member(id, family_id) { result > 0 }
  }

  @memberships.count_by(it => it.family, family_id)
}

pub const database = saved_state.Database<State>.new()

// Users sign in with an email address that they've shown is theirs. Their session is in a cookie.
pub const store_options: saved_state.Options = saved_state.Options {
  members: members.Options {
    token_transport: :cookie,
    names: :confirmed_emails,
    top_role: Role.admin.rank(),  // so that an admin who leaves can be removed by another
  },
}

pub State is saved_state.Stored {
  keeps_members = true
  keeps_jobs = true
  staff_role = Role.staff.rank()  // The lowest rank for an export that takes `Staff`.

  // This runs after every change, whichever mutation, job or sign-up made it. If a rule is broken,
  // nothing is saved. Each `proved require` has the prover show that no change can break that rule.
  //
  // The order matters to the tests in rules/. Only the first rule that a change breaks is reported,
  // and a test's change may break later ones as well as the one that it expects.
  fn rules(before: State, after: State, edit tx: saved_state.Tx) {
    // A new table won't compile until it's listed here, as a reminder to give it a rule.
    State {
      names: _,
      families: _,
      memberships: _,
      applicants: _,
      former_names: _,
      calendars: _,
      games: _,
      feats: _,
      answers: _,
      reminders: _,
    } = after

    // ## Accounts

    only_staff_rename_others = tx.keeps_rule(
      "only staff can set someone else's name",
      account_rules.only_staff_rename_others(before, after, tx.user_id, tx.role),
    )
    proved require only_staff_rename_others

    // ## Families

    zones_stay =
      tx.keeps_rule("a family's time zone never changes", family_rules.zones_stay(before, after))
    proved require zones_stay

    parents_edit_families = tx.keeps_rule(
      "only a parent changes a family's name or code",
      family_rules.parents_edit_families(before, after, tx.user_id),
    )
    proved require parents_edit_families

    parents_manage_members = tx.keeps_rule(
      "only a parent lets someone in, changes a role or removes someone else",
      family_rules.parents_manage_members(before, after, tx.user_id),
    )
    proved require parents_manage_members

    newcomers_have_asked = tx.keeps_rule(
      "nobody joins a family without asking to",
      family_rules.newcomers_have_asked(before, after, tx.user_id),
    )
    proved require newcomers_have_asked

    a_parent_remains = tx.keeps_rule(
      "a family that has members has a parent",
      family_rules.a_parent_remains(before, after),
    )
    proved require a_parent_remains

    demotions_are_dated = tx.keeps_rule(
      "the day that a parent is made a player is kept for as long as they stay",
      family_rules.demotions_are_dated(before, after, tx.now),
    )
    proved require demotions_are_dated

    leavers_names_stay = tx.keeps_rule(
      "a family keeps the name that someone had as they left",
      family_rules.leavers_names_stay(before, after),
    )
    proved require leavers_names_stay

    // ## Days

    only_own_days = tx.keeps_rule(
      "nobody changes someone else's days",
      day_rules.only_own_days(before, after, tx.user_id),
    )
    proved require only_own_days

    past_days_stay = tx.keeps_rule(
      "a day that has passed never changes",
      day_rules.past_days_stay(before, after, tx.now),
    )
    proved require past_days_stay

    // ## Games

    parents_start_games = tx.keeps_rule(
      "only a parent starts a game",
      game_rules.parents_start_games(before, after, tx.user_id),
    )
    proved require parents_start_games

    closed_games_stay =
      tx.keeps_rule("nothing in a closed game changes", game_rules.closed_games_stay(before, after))
    proved require closed_games_stay

    games_start_afresh = tx.keeps_rule(
      "a game starts afresh, once the last one is over",
      game_rules.games_start_afresh(before, after, tx.now),
    )
    proved require games_start_afresh

    parents_close_games = tx.keeps_rule(
      "a game is closed as of today, by a parent or by its winner's leaving",
      game_rules.parents_close_games(before, after, tx.user_id, tx.now),
    )
    proved require parents_close_games

    wins_stay = tx.keeps_rule(
      "nobody else takes a win away by closing the game or removing its winner",
      game_rules.wins_stay(before, after, tx.user_id, tx.now),
    )
    proved require wins_stay

    // ## Seats

    parents_seat_members = tx.keeps_rule(
      "only a parent gives a seat, to a member who has none, while the game is being played",
      seat_rules.parents_seat_members(before, after, tx.user_id, tx.now),
    )
    proved require parents_seat_members

    seats_stay = tx.keeps_rule(
      "a seat only changes when its player leaves the family",
      seat_rules.seats_stay(before, after, tx.now),
    )
    proved require seats_stay

    leavers_are_out = tx.keeps_rule(
      "someone who leaves the family is out of its game",
      seat_rules.leavers_are_out(before, after),
    )
    proved require leavers_are_out

    // ## Turns

    turns_go_round = tx.keeps_rule(
      "the turn only moves when it's taken, skipped, saved or given back",
      turn_rules.turns_go_round(before, after, tx.user_id, tx.now),
    )
    proved require turns_go_round

    saved_turns_add_up = tx.keeps_rule(
      "a player's saved turns only change as one is saved, spent or given back",
      turn_rules.saved_turns_add_up(before, after, tx.user_id, tx.now),
    )
    proved require saved_turns_add_up

    feats_are_set_in_turn = tx.keeps_rule(
      "only the player whose turn it is sets a feat, or another who has a saved turn",
      turn_rules.feats_are_set_in_turn(before, after, tx.user_id, tx.now),
    )
    proved require feats_are_set_in_turn

    feats_use_up_turns = tx.keeps_rule(
      "a feat uses up its setter's turn",
      turn_rules.feats_use_up_turns(before, after, tx.now),
    )
    proved require feats_use_up_turns

    // ## Feats

    feats_date_from_today = tx.keeps_rule(
      "a feat dates from the day that it's set",
      feat_rules.feats_date_from_today(before, after, tx.now),
    )
    proved require feats_date_from_today

    feats_join_the_line =
      tx.keeps_rule("a new feat joins the line", feat_rules.feats_join_the_line(before, after))
    proved require feats_join_the_line

    feats_ask_the_others = tx.keeps_rule(
      "a new feat asks just the others who are still in",
      feat_rules.feats_ask_the_others(before, after, tx.now),
    )
    proved require feats_ask_the_others

    feats_stay = tx.keeps_rule(
      "a feat is only called off, as of today, by its setter or a parent",
      feat_rules.feats_stay(before, after, tx.user_id, tx.now),
    )
    proved require feats_stay

    strikes_outlast_call_offs = tx.keeps_rule(
      "a feat that has given a strike isn't called off",
      feat_rules.strikes_outlast_call_offs(before, after, tx.now),
    )
    proved require strikes_outlast_call_offs

    own_doubts_outlast_call_offs = tx.keeps_rule(
      "nobody calls off a feat while their own claim on it is in doubt",
      feat_rules.own_doubts_outlast_call_offs(before, after, tx.user_id, tx.now),
    )
    proved require own_doubts_outlast_call_offs

    // ## Answers

    only_own_reports = tx.keeps_rule(
      "only you report your own try",
      answer_rules.only_own_reports(before, after, tx.user_id),
    )
    proved require only_own_reports

    reports_are_in_time = tx.keeps_rule(
      "a report comes by its deadline, from someone who was asked",
      answer_rules.reports_are_in_time(before, after, tx.now),
    )
    proved require reports_are_in_time

    reports_are_final = tx.keeps_rule(
      "a report is final, and so is a ruling",
      answer_rules.reports_are_final(before, after),
    )
    proved require reports_are_final

    answers_date_from_today = tx.keeps_rule(
      "a report or a ruling dates from the day that it's made",
      answer_rules.answers_date_from_today(before, after, tx.now),
    )
    proved require answers_date_from_today

    only_live_tries_change = tx.keeps_rule(
      "a try only changes while its player is in and its feat stands",
      answer_rules.only_live_tries_change(before, after, tx.now),
    )
    proved require only_live_tries_change

    relatives_raise_doubts = tx.keeps_rule(
      "a doubt is raised by someone else in the family, and only they take it back",
      answer_rules.relatives_raise_doubts(before, after, tx.user_id),
    )
    proved require relatives_raise_doubts

    parents_settle = tx.keeps_rule(
      "only a parent settles a doubt, and not their own if there's been another since the feat",
      answer_rules.parents_settle(before, after, tx.user_id),
    )
    proved require parents_settle

    // ## Whose rows they are
    // Any change by an outsider to days, feats or answers breaks this, so it follows their rules.

    rows_stay_in_the_family = tx.keeps_rule(
      "days, feats and answers are saved by a family's members, for that family alone",
      family_rules.rows_stay_in_the_family(before, after, tx.user_id),
    )
    proved require rows_stay_in_the_family

    // ## Reminders

    reminders_are_asked_for = tx.keeps_rule(
      "reminders are off until you ask for them",
      reminder_rules.reminders_are_asked_for(before, after, tx.user_id),
    )
    proved require reminders_are_asked_for

    reminders_go_by_home = tx.keeps_rule(
      "a reminder is due at 7 at home, and ends when its person leaves",
      reminder_rules.reminders_go_by_home(before, after, tx.now),
    )
    proved require reminders_go_by_home
  }
}
