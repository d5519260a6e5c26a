// The rules about turns, saved or not. `State.rules` applies them to every change. Each `sheet`
// here is the game as it was before the change.
import ../game { Feat, Game }
import ../scoresheet { Scoresheet }
import ../state { State }
import ./unsealing { round_in, scoresheet_of, unsealed }

// ## How the turn moves

pub fn turns_go_round(before: State, after: State, user_id: Str, now: Moment) -> Bool {
  after.games.all_changes(before.games, ((family_id, number), old_row, new_row) => {
    old_game = old_row else return true
    new_game = new_row else return true
    has_same_seats = new_game.seats.size == old_game.seats.size
    is_same_turn = new_game.turns_taken == old_game.turns_taken
    if has_same_seats and is_same_turn and new_game.next_seat == old_game.next_seat { return true }

    sheet = scoresheet_of(before, family_id, number, now) else return false
    if is_same_turn { return sheet.seat_to_set() == new_game.next_seat }

    has_same_seats
      and new_game.turns_taken == old_game.turns_taken + 1
      and (is_passed_on(before, family_id, sheet, new_game.next_seat, user_id, now)
        or is_saved_for_later(before, family_id, sheet, new_game, user_id, now)
        or is_given_back(before, after, family_id, sheet, new_game.next_seat))
  })
}

// Its player has ended the turn, or a parent has skipped it on a day that they haven't marked.
fn is_passed_on(
  db: State,
  family_id: Str,
  sheet: Scoresheet,
  next_seat: Size,
  user_id: Str,
  now: Moment,
) -> Bool {
  seat = sheet.seat_to_set() else return false
  home = db.families.get(family_id) else return false
  setter = sheet.players[seat]
  may_skip = db.is_parent(user_id, family_id) and not setter.calendar.marks.has(home.today(now))
  next_seat == seat + 1 and (setter.id == user_id or may_skip)
}

// Someone in the family has moved the turn on from a player who has marked today, and who has one
// more saved turn for it.
fn is_saved_for_later(
  db: State,
  family_id: Str,
  sheet: Scoresheet,
  new_game: Game,
  user_id: Str,
  now: Moment,
) -> Bool {
  seat = sheet.seat_to_set() else return false
  home = db.families.get(family_id) else return false
  setter = sheet.players[seat]
  db.is_member(user_id, family_id)
    and setter.calendar.marks.has(home.today(now))
    and new_game.next_seat == seat + 1
    and new_game.turns_taken == sheet.game.turns_taken + 1
    and new_game.saved_by(setter.id) == sheet.game.saved_by(setter.id) + 1
}

// This change calls off the last turn's feat, and its setter goes again. If they were out, the turn
// would go to whoever sits after them.
fn is_given_back(
  before: State,
  after: State,
  family_id: Str,
  sheet: Scoresheet,
  next_seat: Size,
) -> Bool {
  feat = withdrawn_feat(before, after, family_id, sheet) else return false
  not feat.is_from_saved_turn
    and feat.turns_before + 1 == sheet.game.turns_taken
    and sheet.players.get(next_seat) is some(setter)
    and setter.id == feat.setter_id
    and sheet.is_in(setter)
}

// The newest feat, if this change calls it off and nobody has answered it.
fn withdrawn_feat(before: State, after: State, family_id: Str, sheet: Scoresheet) -> Feat? {
  newest: (Text, Int, Int) = (family_id, sheet.number, sheet.rounds.size)
  round = round_in(before, newest, try before.feats.get(newest))
  feat = unsealed(try after.feats.get(newest))
  is_called_off = round.feat.called_off_by is none and feat.called_off_by is not none
  if is_called_off and round.answers.is_empty() { feat } else { none }
}

// ## How many saved turns each player holds

pub fn saved_turns_add_up(before: State, after: State, user_id: Str, now: Moment) -> Bool {
  after.games.all_changes(before.games, ((family_id, number), old_row, new_row) => {
    old_game = old_row else return true
    new_game = new_row else return true
    if new_game.saved_turns == old_game.saved_turns { return true }

    sheet = scoresheet_of(before, family_id, number, now) else return false
    if new_game.turns_taken != old_game.turns_taken {
      return sheet.next_setter() is some(setter)
        and is_saved_for_later(before, family_id, sheet, new_game, user_id, now)
        and changes_by(old_game, new_game, setter.id, 1)
    }

    next: (Text, Int, Int) = (family_id, number, sheet.rounds.size + 1)
    if not before.feats.has(next) and after.feats.get(next) is some(spent_on) {
      return unsealed(spent_on).is_from_saved_turn and changes_by(old_game, new_game, user_id, -1)
    }

    withdrawn_feat(before, after, family_id, sheet) is some(feat)
      and feat.is_from_saved_turn
      and feat.turns_before == old_game.turns_taken
      and changes_by(old_game, new_game, feat.setter_id, 1)
  })
}

// This player has gained so many saved turns, and everyone else has kept theirs.
fn changes_by(old_game: Game, new_game: Game, player_id: Str, gain: Int) -> Bool {
  new_game.saved_by(player_id) == old_game.saved_by(player_id) + gain
    and old_game.saved_turns.all((id, count) => id == player_id or new_game.saved_by(id) == count)
    and new_game.saved_turns.all((id, count) => id == player_id or old_game.saved_by(id) == count)
}

// ## The turn that a feat takes

pub fn feats_are_set_in_turn(before: State, after: State, user_id: Str, now: Moment) -> Bool {
  after.feats.all_changes(before.feats, ((family_id, number, _), old_row, new_row) => {
    if old_row is not none { return true }
    feat = unsealed(new_row else return false)
    sheet = scoresheet_of(before, family_id, number, now) else return false
    is_own_turn = sheet.next_setter()?.id == user_id
    feat.setter_id == user_id
      and if feat.is_from_saved_turn {
        not is_own_turn and sheet.saved_turns(user_id) > 0
      } else {
        is_own_turn
      }
  })
}

// So nobody sets two feats in one turn, or sets one and saves the turn too.
pub fn feats_use_up_turns(before: State, after: State, now: Moment) -> Bool {
  after.feats.all_changes(before.feats, ((family_id, game_number, number), old_row, new_row) => {
    if old_row is not none { return true }
    feat = unsealed(new_row else return true)
    sheet = scoresheet_of(before, family_id, game_number, now) else return false
    new_game = after.games.get((family_id, game_number)) else return false
    (turns_taken, gain) = if feat.is_from_saved_turn { (0, -1) } else { (1, 0) }
    number == sheet.rounds.size + 1
      and feat.turns_before == sheet.game.turns_taken
      and new_game.turns_taken == feat.turns_before + turns_taken
      and changes_by(sheet.game, new_game, feat.setter_id, gain)
  })
}
