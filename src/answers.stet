// Reporting how a try went.
import calls
import server/backend { Now, User }
import ./access { Viewer }
import ./feats { FeatId }
import ./game { Answer }
import ./referee
import ./saved_games { sealed }
import ./state { State }

pub type Note = game.Note

export mutation report(
  user: User,
  edit db: State,
  now: Now,
  feat: FeatId,
  did_match: Bool,
  note: Note,
) {
  viewer = access.viewer_for(db, user, now)
  sheet = access.open_game(db, viewer, feat.game)
  round = access.round(db, viewer, feat.game, feat.number)
  own = sheet.tally_of(user.id) else fail calls.forbidden("You aren't playing in this game.")
  referee.enforce(referee.report_refusal(own, round))

  answer = Answer { did_match, note, reported_on: viewer.today }
  db.answers.insert(
    (viewer.family_id, feat.game, feat.number, user.id),
    sealed(viewer.family_id, answer),
  )
}
