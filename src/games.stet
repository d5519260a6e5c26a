// Starting and ending a family's games.
import calls
import server/backend { Now, User }
import ./access { Viewer }
import ./game { Game, Seat }
import ./referee
import ./scoresheet { Scoresheet }
import ./state { State }

// Turns go in the order of `players`. Each game begins one seat further round than the last.
export mutation start(user: User, edit db: State, now: Now, players: List<Text>) {
  viewer = access.viewer_for(db, user, now)
  viewer.check_is_parent("start a game")
  if access.latest_game(db, viewer) is some(latest) {
    if not latest.is_over() { fail calls.invalid("A game is already going.") }
    close(edit db, viewer, latest)
  }

  for id in players { access.check_is_relative(db, viewer, id) }
  seats = Set.of(players).map(id => Seat { player_id: id })
  if seats.size < 2 {
    fail calls.invalid("Choose at least two players.", field: "players")
  }

  earlier = db.games.count_under(viewer.family_id)
  new_game = Game { seats, started_on: viewer.today, next_seat: earlier % seats.size }
  db.games.insert((viewer.family_id, earlier + 1), new_game)
}

export mutation end(user: User, edit db: State, now: Now, game_number: Int) {
  viewer = access.viewer_for(db, user, now)
  viewer.check_is_parent("end a game")
  sheet = access.open_game(db, viewer, game_number)
  referee.enforce(referee.end_refusal(viewer, sheet))
  close(edit db, viewer, sheet)
}

// Gives a latecomer the last seat. They only answer the feats that are set from now on.
export mutation deal_in(user: User, edit db: State, now: Now, game_number: Int, id: Text) {
  viewer = access.viewer_for(db, user, now)
  viewer.check_is_parent("add a player")
  sheet = access.open_game(db, viewer, game_number)
  access.check_is_relative(db, viewer, id)
  next_seat = sheet.seat_to_set() else fail calls.invalid("It's too late to join this game.")
  if sheet.player(id) is not none {
    fail calls.invalid("They already have a place in this game.")
  }

  // The turn stays where it is, even if it had just come round past the last seat.
  var bigger = Game { ..sheet.game, next_seat }
  bigger.seats.push(Seat { player_id: id })
  db.games.put((viewer.family_id, game_number), bigger)
}

// Takes someone who is leaving the family out of its game.
pub fn drop_player(edit db: State, viewer: Viewer, player_id: Str) {
  sheet = access.latest_game(db, viewer) else return
  if sheet.game.closed_on is not none { return }
  referee.enforce(referee.drop_refusal(viewer, sheet, player_id))

  // A winner keeps their win.
  if sheet.status() == :won(player_id) { return close(edit db, viewer, sheet) }

  seats = sheet.game.seats.map(seat => {
    if seat.player_id == player_id {
      Seat { player_id, left_on: seat.left_on else viewer.today }
    } else {
      seat
    }
  })

  db.games.put((viewer.family_id, sheet.number), Game { ..sheet.game, seats })
}

fn close(edit db: State, viewer: Viewer, sheet: Scoresheet) {
  if sheet.game.closed_on is not none { return }
  db.games.put((viewer.family_id, sheet.number), Game { ..sheet.game, closed_on: viewer.today })
}
