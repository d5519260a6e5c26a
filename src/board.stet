// A game as the page shows it to one member of the family.
import time { Date }
import server/backend { Now, User }
import ../share/game_terms { Reason, strikes_to_go_out }
import ../share/headline { Headline }
import ./access { Viewer }
import ./calendar { date_of }
import ./feat_cards { FeatCard }
import ./feats { Turn }
import ./referee
import ./scoresheet { Player, Scoresheet }
import ./state { State }

pub type Standing = playing | out | left

// Why someone isn't free today, and when they next are.
pub data Absence { reason: Reason, free_on: Date }

pub data PlayerCard {
  key id: Text,
  name: Text,
  is_me: Bool,
  strikes: Int,
  saved_turns: Int,
  standing: Standing,
  absence: Absence?,
}

pub data TurnCard {
  turn: Turn,
  name: Text,
  is_mine: Bool,
  may_set: Bool,  // On this turn if it's theirs, or else with a saved one.
  may_pass: Bool,
  free_on: Date?,  // When its player is next free, if they've marked today.
  save_refusal: Text?,
}

// Someone in the family who could be dealt in.
pub data Latecomer { key id: Text, name: Text }

pub data Board {
  number: Int,
  family_name: Text,
  today: Date,
  started_on: Date,
  headline: Headline,
  is_over: Bool,
  may_manage: Bool,
  end_refusal: Text?,  // Why they can't end the game yet, even if they may manage it.
  latecomers: List<Latecomer>,
  players: List<PlayerCard>,
  turn: TurnCard?,
  feats: List<FeatCard>,  // The newest comes first.
}

// This is none until the user has a family that has started a game.
export query latest(user: User, db: State, now: Now) -> Board? {
  viewer = try access.find_viewer(db, user, now)
  board_of(db, viewer, try access.latest_game(db, viewer))
}

export query numbered(user: User, db: State, now: Now, number: Int) -> Board {
  viewer = access.viewer_for(db, user, now)
  board_of(db, viewer, access.numbered_game(db, viewer, number))
}

pub fn board_of(db: State, viewer: Viewer, sheet: Scoresheet) -> Board {
  (tallies, is_over) = (sheet.tallies(), sheet.is_over())
  Board {
    number: sheet.number,
    family_name: viewer.family.name,
    today: date_of(viewer.today),
    started_on: date_of(sheet.game.started_on),
    headline: headline_of(db, viewer, sheet),
    is_over,
    may_manage: viewer.is_parent() and not is_over,
    end_refusal: referee.end_refusal(viewer, sheet).map(reason => Text(reason)),
    latecomers: latecomers(db, viewer, sheet),
    players: sheet.players.map(player => player_card(db, viewer, sheet, player, is_over)),
    turn: turn_card(db, viewer, sheet),
    feats: sheet.rounds.reversed()
      .map(round => feat_cards.feat_card(db, viewer, sheet.number, tallies, round)),
  }
}

pub fn headline_of(db: State, viewer: Viewer, sheet: Scoresheet) -> Headline {
  match sheet.status() {
    :playing => :playing
    :last_stand(id) => :last_stand(access.name_of(db, viewer, id))
    :won(id) => :won(access.name_of(db, viewer, id))
    :all_out => :all_out
    :ended_early => :ended_early
  }
}

fn latecomers(db: State, viewer: Viewer, sheet: Scoresheet) -> List<Latecomer> {
  if sheet.status() is not :playing { return [] }
  unseated = access.members(db, viewer).keys().filter(id => sheet.player(id) is none)
  unseated.map(id => Latecomer { id, name: access.name_of(db, viewer, id) })
}

fn player_card(
  db: State,
  viewer: Viewer,
  sheet: Scoresheet,
  player: Player,
  is_over: Bool,
) -> PlayerCard {
  (is_in, strikes) = (sheet.is_in(player), sheet.strikes(player))
  PlayerCard {
    id: player.id,
    name: access.name_of(db, viewer, player.id),
    is_me: player.id == viewer.id,
    strikes,
    saved_turns: sheet.saved_turns(player.id),
    standing: if is_in { :playing } else if strikes < strikes_to_go_out { :left } else { :out },
    absence: if is_in and not is_over { absence_of(player) } else { none },
  }
}

fn absence_of(player: Player) -> Absence? {
  reason = try player.calendar.marks.get(player.as_of)
  Absence { reason, free_on: date_of(player.calendar.first_free_day(player.as_of)) }
}

fn turn_card(db: State, viewer: Viewer, sheet: Scoresheet) -> TurnCard? {
  turn = try feats.turn_in(sheet)
  TurnCard {
    turn,
    name: access.name_of(db, viewer, turn.player_id),
    is_mine: turn.player_id == viewer.id,
    may_set: referee.set_refusal(viewer, sheet) is none,
    may_pass: referee.pass_refusal(viewer, sheet) is none,
    free_on: absence_of(try sheet.player(turn.player_id))?.free_on,
    save_refusal: referee.save_refusal(viewer, sheet).map(reason => Text(reason)),
  }
}
