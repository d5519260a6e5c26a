// Who may see and do what. Queries and mutations get their rows from these functions, and don't
// test the user themselves.
import calls
import server/backend { User }
import server/private_rows { Reader }
import ./account
import ./calendar { Calendar, Day }
import ./family { Applicant, Family, FamilyRole, Member }
import ./game { Answer }
import ./saved_games
import ./scoresheet { Round, Scoresheet }
import ./state { State }

// A member of a family, at the time of their call. Only this module can make one.
pub check Viewer {
  pub readonly id: Text,
  pub readonly family_id: Text,
  pub readonly family: Family,
  pub readonly today: Day,
  role: FamilyRole,
  reader: Reader,
}

// Returns none for someone who isn't in a family.
pub fn find_viewer(db: State, user: User, now: Moment) -> Viewer? {
  claim if result is some(found) {
    found.id == user.id and db.is_member(user.id, found.reader.owner)
  }

  viewer_with_id(db, user.id, now)
}

// This takes its caller's word for who is asking, so main.stet lists who may call it.
pub fn viewer_with_id(db: State, user_id: Str, now: Moment) -> Viewer? {
  claim if result is some(found) {
    found.id == user_id and db.memberships.row(user_id)?.family_id == found.reader.owner
  }

  // It reads the same rows, and goes by the same day, as the rules that will judge its change.
  claim if result is some(found) {
    found.family_id == found.reader.owner
      and identical(found.reader, private_rows.read_as(found.family_id))
      and db.families.row(found.family_id) is some(home)
      and found.today == home.today(now)
  }

  claim if result is some(found) { found.is_parent() == db.is_parent(user_id, found.family_id) }

  member = try db.memberships.get(user_id)
  home = db.families.get(member.family_id) else panic("a family is never removed")
  Viewer {
    id: user_id,
    family_id: member.family_id,
    family: home,
    today: home.today(now),
    role: member.role,
    reader: private_rows.read_as(member.family_id),
  }
}

pub fn viewer_for(db: State, user: User, now: Moment) -> Viewer {
  find_viewer(db, user, now) else fail calls.forbidden("You aren't in a family.")
}

pub fn Viewer.is_parent(self) -> Bool { @role is :parent }

// `deed` ends the sentence "Only a parent can".
pub fn Viewer.check_is_parent(self, deed: Str) {
  if not @is_parent() { fail calls.forbidden("Only a parent can {deed}.") }
}

// ## People

pub fn check_has_no_family(db: State, user: User) {
  if db.memberships.has(user.id) { fail calls.invalid("You're already in a family.") }
}

pub fn family_of(db: State, user_id: Str) -> Family? {
  db.families.get(try db.memberships.get(user_id)?.family_id)
}

// The members of the viewer's family, by id.
pub fn members(db: State, viewer: Viewer) -> Map<Text, Member> {
  db.memberships.all_with_key(it => it.family, viewer.family_id).to_map()
}

// What the viewer's family calls someone. One who left before former names were saved has none.
pub fn name_of(db: State, viewer: Viewer, id: Str) -> Text {
  claim if db.is_member(id, viewer.family_id) {
    result == (db.names.row(id) else "")
  } else if db.former_names.row((viewer.family_id, id)) is some(former) {
    result == former
  }

  if db.former_names.get((viewer.family_id, id)) is some(former)
      and not db.is_member(id, viewer.family_id) {
    return former
  }

  account.name_of(db, id)
}

pub fn check_is_relative(db: State, viewer: Viewer, id: Str) {
  if db.memberships.get(id)?.family_id != viewer.family_id {
    fail calls.not_found("They aren't in your family.")
  }
}

// Nobody manages themselves, so a parent can't demote or remove the last parent.
pub fn check_may_manage(db: State, viewer: Viewer, id: Str) {
  viewer.check_is_parent("change who is in the family")
  if id == viewer.id {
    fail calls.forbidden("Another parent has to do that for you.")
  }

  check_is_relative(db, viewer, id)
}

// The people who are waiting to be let in, by id. Only a parent sees them.
pub fn applicants(db: State, viewer: Viewer) -> Map<Text, Applicant> {
  var waiting = Map<Text, Applicant>()
  if not viewer.is_parent() { return waiting }
  for row in db.applicants.all_with_key(it => it.family, viewer.family_id) {
    waiting[row.key()] = saved_games.opened(row.value(), viewer.reader)
  }

  waiting
}

pub fn check_may_decide_on(db: State, viewer: Viewer, applicant_id: Str) {
  viewer.check_is_parent("decide who joins")
  if db.applicants.get(applicant_id)?.owner != viewer.family_id
      or db.memberships.has(applicant_id) {
    fail calls.not_found("They're no longer waiting to join.")
  }
}

// A family's name is all that someone may see while they wait to be let in.
pub fn name_of_family_asked(db: State, user: User) -> Text? {
  // Nobody is told to wait unless there's a parent who could let them in.
  claim if result is not none {
    db.applicants.row(user.id) is some(request) and any id: Text { db.is_parent(id, request.owner) }
  }

  asking = try db.applicants.get(user.id)
  if db.parent_count(asking.owner) == 0 { return none }
  db.families.get(asking.owner)?.name
}

// Returns the family's id. One that everybody has left can't be joined, as nobody could say yes.
pub fn family_with_code(db: State, code: Str) -> Text? {
  (id, _) = try db.families.find(it => it.code, code)
  if db.parent_count(id) > 0 { id } else { none }
}

// ## Days and games
// Everyone in a family sees all of these.

pub fn calendar_of(db: State, viewer: Viewer, person_id: Str) -> Calendar {
  saved_games.calendar_of(db, viewer.reader, person_id)
}

pub fn latest_game(db: State, viewer: Viewer) -> Scoresheet? {
  saved_games.load(db, viewer.reader, db.games.count_under(viewer.family_id), viewer.today)
}

pub fn numbered_game(db: State, viewer: Viewer, number: Int) -> Scoresheet {
  saved_games.load(db, viewer.reader, number, viewer.today)
    else fail calls.not_found("There's no such game.")
}

pub fn all_games(db: State, viewer: Viewer) -> List<Scoresheet> {
  db.games.all().under(viewer.family_id).keys().map(key => numbered_game(db, viewer, key.1))
}

// A game to change. A page names it, so that one that's behind can't act on a newer game.
pub fn open_game(db: State, viewer: Viewer, number: Int) -> Scoresheet {
  sheet = numbered_game(db, viewer, number)
  if sheet.game.closed_on is not none { fail calls.invalid("That game is over.") }
  sheet
}

pub fn round(db: State, viewer: Viewer, game_number: Int, number: Int) -> Round {
  key = (viewer.family_id, game_number, number)
  stored = db.feats.get(key) else fail calls.not_found("There's no such feat.")
  saved_games.round_with(db, viewer.reader, key, stored)
}

pub fn answer(
  db: State,
  viewer: Viewer,
  game_number: Int,
  feat_number: Int,
  player_id: Str,
) -> Answer {
  stored = db.answers.get((viewer.family_id, game_number, feat_number, player_id))
    else fail calls.not_found("That feat hasn't been answered.")
  saved_games.opened(stored, viewer.reader)
}
