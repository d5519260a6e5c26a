// The rules about who has a seat in a game. `State.rules` applies them to every change.
import ../game { Seat }
import ../state { State }
import ./unsealing { scoresheet_of }

// All that can happen to a seat is that its player leaves the family, and that's for good.
pub fn seats_stay(before: State, after: State, now: Moment) -> Bool {
  after.games.all_changes(before.games, ((family_id, _), old_game, new_game) => {
    was = old_game?.seats else return true
    seats = new_game?.seats else return false
    today = before.families.get(family_id)?.today(now) else return false
    for i, seat in was {
      if i >= seats.size { return false }
      has_just_left = seat.left_on is none and not after.is_member(seat.player_id, family_id)
      if seats[i] != seat and not (has_just_left and seats[i] == Seat { ..seat, left_on: today }) {
        return false
      }
    }

    true
  })
}

// Otherwise they'd go on collecting strikes, and the others would wait for their turn.
pub fn leavers_are_out(before: State, after: State) -> Bool {
  after.memberships.all_changes(before.memberships, (id, old_member, _) => {
    family_id = old_member?.family_id else return true
    latest = after.games.get((family_id, before.games.count_under(family_id))) else return true
    after.is_member(id, family_id)
      or latest.closed_on is not none
      or latest.seats.all(seat => seat.player_id != id or seat.left_on is not none)
  })
}

// This covers a new game's seats, and a latecomer's.
pub fn parents_seat_members(before: State, after: State, user_id: Str, now: Moment) -> Bool {
  after.games.all_changes(before.games, ((family_id, number), old_game, new_game) => {
    seats = new_game?.seats else return true
    taken = old_game?.seats.size else 0
    if seats.size <= taken { return true }

    for i in taken..seats.size {
      Seat { player_id, left_on } = seats[i]
      has_a_seat = seats[..i].any(other => other.player_id == player_id)
      if has_a_seat or left_on is not none or not before.is_member(player_id, family_id) {
        return false
      }
    }

    before.is_parent(user_id, family_id)
      and (old_game is none or scoresheet_of(before, family_id, number, now)?.status() == :playing)
  })
}
