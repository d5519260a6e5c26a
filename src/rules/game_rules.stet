// The rules about games and their feats. `State.rules` applies them to every change.
import ../game { Feat, Game }
import ../scoresheet { Scoresheet }
import ../state { State }
import ./unsealing { round_in, scoresheet_of, unsealed }

pub fn parents_start_games(before: State, after: State, user_id: Str) -> Bool {
  after.games.all_changes(before.games, (key, old_game, _) => {
    old_game is not none or before.is_parent(user_id, key.0)
  })
}

// So only a family's latest game is ever open. Each begins one seat further round than the last.
pub fn games_start_afresh(before: State, after: State, now: Moment) -> Bool {
  after.games.all_changes(before.games, ((family_id, number), old_game, new_game) => {
    saved = new_game else return true
    if old_game is some(was) { return saved.started_on == was.started_on }

    earlier = before.games.count_under(family_id)
    today = before.families.get(family_id)?.today(now) else return false
    number == earlier + 1
      and scoresheet_of(before, family_id, earlier, now)?.is_over() != false
      and not is_open(after, family_id, earlier)
      and saved.seats.size >= 2
      and saved == Game {
        seats: saved.seats,
        started_on: today,
        next_seat: earlier % saved.seats.size,
        saved_turns: Map(),
      }
  })
}

// An earlier date would wipe the strikes for silence since then. A winner who leaves the family
// closes the game so as to keep the win.
pub fn parents_close_games(before: State, after: State, user_id: Str, now: Moment) -> Bool {
  after.games.all_changes(before.games, ((family_id, number), _, new_game) => {
    closed_on = new_game?.closed_on else return true
    before.families.get(family_id)?.today(now) == closed_on
      and (before.is_parent(user_id, family_id)
        or (not after.is_member(user_id, family_id)
          and scoresheet_of(before, family_id, number, now)?.status() == :won(user_id)))
  })
}

// Once the last player in has no feat to answer, only a ruling or their own doing costs them the
// win. So nobody else takes their seat, or closes the game while a doubt keeps them from having
// won.
pub fn wins_stay(before: State, after: State, user_id: Str, now: Moment) -> Bool {
  after.games.all_changes(before.games, ((family_id, number), old_game, new_game) => {
    was = old_game else return true
    saved = new_game else return true
    if saved.closed_on == was.closed_on and saved.seats == was.seats { return true }

    sheet = scoresheet_of(before, family_id, number, now) else return false
    if sheet.status() is not (:won(id) | :last_stand(id)) { return true }
    if id == user_id or sheet.has_feat_to_answer(id) { return true }
    keeps_seat(was, saved, id) and (saved.closed_on is none or sheet.status() is :won(_))
  })
}

fn keeps_seat(was: Game, saved: Game, player_id: Str) -> Bool {
  for i, seat in was.seats {
    if seat.player_id == player_id and saved.seats.get(i) != seat { return false }
  }

  true
}

pub fn closed_games_stay(before: State, after: State) -> Bool {
  after.games.all_old_rows(before.games, saved => saved.closed_on is none)
    and after.feats.all_changes(before.feats, (key, _, _) => is_open(before, key.0, key.1))
    and after.answers.all_changes(before.answers, (key, _, _) => is_open(before, key.0, key.1))
}

fn is_open(db: State, family_id: Str, number: Int) -> Bool {
  db.games.get((family_id, number)) is some(saved) and saved.closed_on is none
}

pub fn feats_are_set_in_turn(before: State, after: State, user_id: Str, now: Moment) -> Bool {
  after.feats.all_changes(before.feats, ((family_id, number, _), old_row, new_row) => {
    if old_row is not none { return true }
    feat = unsealed(new_row else return false)
    sheet = scoresheet_of(before, family_id, number, now) else return false
    is_own_turn = sheet.next_setter()?.id == user_id
    feat.setter_id == user_id
      and if feat.is_from_saved_turn {
        not is_own_turn and sheet.saved_turns(user_id) > 0
      } else {
        is_own_turn
      }
  })
}

// An earlier date would take free days from everyone.
pub fn feats_date_from_today(before: State, after: State, now: Moment) -> Bool {
  after.feats.all_changes(before.feats, (key, old_row, new_row) => {
    old_row is not none
      or (new_row is some(stored)
        and before.families.get(key.0)?.today(now) == unsealed(stored).set_on)
  })
}

// One that didn't would make a fourth feat run.
pub fn feats_join_the_line(before: State, after: State) -> Bool {
  after.feats.all_changes(before.feats, (_, old_row, new_row) => {
    old_row is not none or (new_row is some(stored) and unsealed(stored).joins_line)
  })
}

pub fn feats_ask_the_others(before: State, after: State, now: Moment) -> Bool {
  after.feats.all_changes(before.feats, ((family_id, game_number, _), old_row, new_row) => {
    if old_row is not none { return true }
    feat = unsealed(new_row else return true)
    sheet = scoresheet_of(before, family_id, game_number, now) else return false
    feat.called_off_by is none
      and feat.called_off_on is none
      and are_the_others(sheet, feat.setter_id, feat.challenged)
  })
}

pub fn are_the_others(sheet: Scoresheet, setter_id: Str, ids: [Text]) -> Bool {
  not ids.has(setter_id)
    and sheet.players.all(
      player => not sheet.is_in(player) or player.id == setter_id or ids.has(player.id)
    )
    and ids.all(id => sheet.players.any(player => player.id == id and sheet.is_in(player)))
}

// All that can happen to a feat is that it's called off, once. An earlier date would start the next
// in line too soon, and a later one could undo its strike.
pub fn feats_stay(before: State, after: State, user_id: Str, now: Moment) -> Bool {
  after.feats.all_changes(before.feats, (key, old_row, new_row) => {
    was = unsealed(old_row else return true)
    today = before.families.get(key.0)?.today(now) else return false
    was.called_off_by is none
      and new_row is some(stored)
      and unsealed(stored) == Feat { ..was, called_off_by: user_id, called_off_on: today }
      and (was.setter_id == user_id or before.is_parent(user_id, key.0))
  })
}

// Calling off a feat wipes its strikes, whether they came from a miss, a ruling or silence.
pub fn strikes_outlast_call_offs(before: State, after: State, now: Moment) -> Bool {
  after.feats.all_changes(before.feats, ((family_id, game_number, number), old_row, _) => {
    if old_row is none { return true }
    sheet = scoresheet_of(before, family_id, game_number, now) else return false
    sheet.players.all(player => not sheet.costly_feats(player).has(number))
  })
}

// Calling off a feat wipes its doubts too. One about a player who is out no longer counts.
pub fn own_doubts_outlast_call_offs(
  before: State,
  after: State,
  user_id: Str,
  now: Moment,
) -> Bool {
  after.feats.all_changes(before.feats, (key, old_row, _) => {
    round = round_in(before, key, old_row else return true)
    if not round.answers.has(user_id) { return true }
    sheet = scoresheet_of(before, key.0, key.1, now) else return false
    sheet.players.all(player => {
      player.id != user_id or round.outcome(player) is not :in_doubt or not sheet.is_in(player)
    })
  })
}
