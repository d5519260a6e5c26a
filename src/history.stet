// All of a family's games, and who has won them.
import fields
import time { Date }
import server/backend { Now, User }
import ./access { Viewer }
import ./board
import ./calendar { date_of }
import ./scoresheet { Scoresheet }
import ./state { State }

pub data PastGame { number: Int, started_on: Date, players: Text, feats: Int, result: Text }
pub PastGame is fields.Fields

pub data Champion { key id: Text, name: Text, wins: Int }

// Those with the most wins come first.
pub data History { games: List<PastGame>, champions: List<Champion> }

export query all(user: User, db: State, now: Now) -> History {
  viewer = access.viewer_for(db, user, now)
  sheets = access.all_games(db, viewer)
  History {
    games: sheets.map(sheet => past_game(db, viewer, sheet)),
    champions: champions(db, viewer, sheets),
  }
}

fn past_game(db: State, viewer: Viewer, sheet: Scoresheet) -> PastGame {
  PastGame {
    number: sheet.number,
    started_on: date_of(sheet.game.started_on),
    players: sheet.players.map(player => access.name_of(db, viewer, player.id)).join(", "),
    feats: sheet.rounds.count(round => round.feat.called_off_by is none),
    result: board.headline_of(db, viewer, sheet).summary(),
  }
}

fn champions(db: State, viewer: Viewer, sheets: [Scoresheet]) -> List<Champion> {
  var wins = Map<Text, Int>()
  for sheet in sheets {
    if sheet.status() is :won(id) { wins.get_or_insert(id, 0) += 1 }
  }

  winners =
    wins.map((id, count) => Champion { id, name: access.name_of(db, viewer, id), wins: count })
  winners.sorted_by(winner => -winner.wins)
}
