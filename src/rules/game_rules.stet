// The rules about games and their feats. `State.rules` applies them to every change.
import ../state { State }

pub fn parents_start_games(before: State, after: State, user_id: Str) -> Bool {
  after.games.all_changes(before.games, (key, old_game, _) => {
    old_game is not none or before.is_parent(user_id, key.0)
  })
}

pub fn closed_games_stay(before: State, after: State) -> Bool {
  after.games.all_old_rows(before.games, saved => saved.closed_on is none)
}
