// Taking a turn: setting a feat, passing, saving the turn for later, or calling a feat off.
import calls { Seen }
import server/backend { Now, User }
import ./access { Viewer }
import ./game { Feat, Game, Note, Title }
import ./referee
import ./rules/feat_rules
import ./saved_games { sealed }
import ./scoresheet { Round, Scoresheet }
import ./state { State }

pub data FeatId { game: Int, number: Int }

// `number` tells this turn from the same player's next one.
pub data Turn { game: Int, number: Int, player_id: Text }

pub fn turn_in(sheet: Scoresheet) -> Turn? {
  Turn {
    game: sheet.number,
    number: sheet.game.turns_taken,
    player_id: try sheet.next_setter()?.id,
  }
}

// This uses the player's own turn if it's theirs, and otherwise spends a saved one.
export mutation set(user: User, edit db: State, now: Now, game: Int, title: Title, details: Note) {
  viewer = access.viewer_for(db, user, now)
  sheet = access.open_game(db, viewer, game)
  referee.enforce(referee.set_refusal(viewer, sheet))

  feat = Feat {
    setter_id: user.id,
    title,
    details,
    set_on: viewer.today,
    challenged: others_in(sheet, user.id),
    turns_before: sheet.game.turns_taken,
    is_from_saved_turn: sheet.next_setter()?.id != user.id,
    joins_line: true,
  }

  db.feats.insert((viewer.family_id, game, sheet.rounds.size + 1), sealed(viewer.family_id, feat))
  if feat.is_from_saved_turn {
    add_saved_turns(edit db, viewer, game, user.id, -1)
  } else {
    end_turn(edit db, viewer, sheet)
  }
}

fn others_in(sheet: Scoresheet, setter_id: Str) -> List<Text> {
  claim feat_rules.are_the_others(sheet, setter_id, result)

  sheet.players_in().map(player => player.id).filter(id => id != setter_id)
}

export mutation pass(user: User, edit db: State, now: Now, seen: Seen<Turn>) {
  viewer = access.viewer_for(db, user, now)
  sheet = game_at_turn(db, viewer, seen, "That turn has already been taken.")
  referee.enforce(referee.pass_refusal(viewer, sheet))
  end_turn(edit db, viewer, sheet)
}

export mutation save_turn(user: User, edit db: State, now: Now, seen: Seen<Turn>) {
  viewer = access.viewer_for(db, user, now)
  sheet = game_at_turn(db, viewer, seen, "That turn has already been saved or taken.")
  referee.enforce(referee.save_refusal(viewer, sheet))
  end_turn(edit db, viewer, sheet)
  add_saved_turns(edit db, viewer, sheet.number, seen.value.player_id, 1)
}

// Returns the game, unless it has moved on to another turn than the one that the page showed. If it
// has no turns left, the referee says so.
fn game_at_turn(db: State, viewer: Viewer, seen: Seen<Turn>, if_moved_on: Str) -> Scoresheet {
  sheet = access.open_game(db, viewer, seen.value.game)
  if turn_in(sheet) is some(turn) { seen.check_unchanged(turn, if_moved_on) }
  sheet
}

// This is for a feat that was mistyped, or isn't safe or fair.
export mutation call_off(user: User, edit db: State, now: Now, id: FeatId) {
  viewer = access.viewer_for(db, user, now)
  sheet = access.open_game(db, viewer, id.game)
  round = access.round(db, viewer, id.game, id.number)
  referee.enforce(referee.call_off_refusal(viewer, sheet.tallies(), round))

  feat = Feat { ..round.feat, called_off_by: user.id, called_off_on: viewer.today }
  db.feats.put((viewer.family_id, id.game, id.number), sealed(viewer.family_id, feat))
  if round.answers.is_empty() and was_the_last_turn(sheet, round) {
    give_turn_back(edit db, viewer, sheet, feat)
  }
}

// Whether nobody has taken a turn since this feat was set. Spending a saved turn would have added a
// feat, and any other would have moved the turn.
fn was_the_last_turn(sheet: Scoresheet, round: Round) -> Bool {
  round.number == sheet.rounds.size and sheet.game.turns_taken == round.feat.turns_after()
}

// ## Moving turns

// A setter who is still in gets back whichever kind of turn their feat used.
fn give_turn_back(edit db: State, viewer: Viewer, sheet: Scoresheet, feat: Feat) {
  seat = sheet.players.find_where(player => player.id == feat.setter_id)
    else panic("a setter has a seat")
  if not sheet.is_in(sheet.players[seat]) { return }
  if feat.is_from_saved_turn {
    add_saved_turns(edit db, viewer, sheet.number, feat.setter_id, 1)
  } else {
    give_turn(edit db, viewer, sheet, seat)
  }
}

fn end_turn(edit db: State, viewer: Viewer, sheet: Scoresheet) {
  seat = sheet.seat_to_set() else panic("the referee has found whose turn it is")
  give_turn(edit db, viewer, sheet, seat + 1)
}

fn give_turn(edit db: State, viewer: Viewer, sheet: Scoresheet, next_seat: Size) {
  moved_on = Game { ..sheet.game, next_seat, turns_taken: sheet.game.turns_taken + 1 }
  db.games.put((viewer.family_id, sheet.number), moved_on)
}

fn add_saved_turns(edit db: State, viewer: Viewer, game_number: Int, player_id: Str, count: Int) {
  _ = db.games.update((viewer.family_id, game_number), game => {
    game.saved_turns[player_id] = game.saved_by(player_id) + count
  })
}
