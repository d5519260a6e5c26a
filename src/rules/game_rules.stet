// The rules about how a game starts and ends. `State.rules` applies them to every change.
import ../game { Game }
import ../state { State }
import ./unsealing { scoresheet_of }

pub fn parents_start_games(before: State, after: State, user_id: Str) -> Bool {
  after.games.all_changes(before.games, (key, old_game, _) => {
    old_game is not none or before.is_parent(user_id, key.0)
  })
}

// So only a family's latest game is ever open. Each begins one seat further round than the last.
pub fn games_start_afresh(before: State, after: State, now: Moment) -> Bool {
  after.games.all_changes(before.games, ((family_id, number), old_row, new_row) => {
    new_game = new_row else return true
    if old_row is some(old_game) { return new_game.started_on == old_game.started_on }

    earlier = before.games.count_under(family_id)
    today = before.families.get(family_id)?.today(now) else return false
    number == earlier + 1
      and scoresheet_of(before, family_id, earlier, now)?.is_over() != false
      and not is_open(after, family_id, earlier)
      and new_game.seats.size >= 2
      and new_game == Game {
        seats: new_game.seats,
        started_on: today,
        next_seat: earlier % new_game.seats.size,
        saved_turns: Map(),
      }
  })
}

// An earlier date would wipe the strikes for silence since then. A winner who leaves the family
// closes the game so as to keep the win.
pub fn parents_close_games(before: State, after: State, user_id: Str, now: Moment) -> Bool {
  after.games.all_changes(before.games, ((family_id, number), _, new_game) => {
    closed_on = new_game?.closed_on else return true
    before.families.get(family_id)?.today(now) == closed_on
      and (before.is_parent(user_id, family_id)
        or (not after.is_member(user_id, family_id)
          and scoresheet_of(before, family_id, number, now)?.status() == :won(user_id)))
  })
}

// Once the last player in has no feat to answer, only a ruling or their own doing costs them the
// win. So nobody else takes their seat, or closes the game while a doubt keeps them from having
// won.
pub fn wins_stay(before: State, after: State, user_id: Str, now: Moment) -> Bool {
  after.games.all_changes(before.games, ((family_id, number), old_row, new_row) => {
    old_game = old_row else return true
    new_game = new_row else return true
    if new_game.closed_on == old_game.closed_on and new_game.seats == old_game.seats { return true }

    sheet = scoresheet_of(before, family_id, number, now) else return false
    if sheet.status() is not (:won(id) | :last_stand(id)) { return true }
    if id == user_id or sheet.has_feat_to_answer(id) { return true }
    keeps_seat(old_game, new_game, id) and (new_game.closed_on is none or sheet.status() is :won(_))
  })
}

fn keeps_seat(old_game: Game, new_game: Game, player_id: Str) -> Bool {
  for i, seat in old_game.seats {
    if seat.player_id == player_id and new_game.seats.get(i) != seat { return false }
  }

  true
}

pub fn closed_games_stay(before: State, after: State) -> Bool {
  after.games.all_old_rows(before.games, game => game.closed_on is none)
    and after.feats.all_changes(before.feats, (key, _, _) => is_open(before, key.0, key.1))
    and after.answers.all_changes(before.answers, (key, _, _) => is_open(before, key.0, key.1))
}

fn is_open(db: State, family_id: Str, number: Int) -> Bool {
  db.games.get((family_id, number)) is some(game) and game.closed_on is none
}
