// Doubting someone's claim to have matched a feat, and having the last word on it.
import server/backend { Now, User }
import ./access { Viewer }
import ./feats { FeatId }
import ./game { Answer, Doubt, Note, Ruling }
import ./referee { ClaimMove }
import ./saved_games { sealed }
import ./state { State }

pub data ClaimId { feat: FeatId, player_id: Text }

export mutation raise(user: User, edit db: State, now: Now, id: ClaimId, reason: Note) {
  viewer = access.viewer_for(db, user, now)
  answer = claim_for(db, viewer, id, :doubt)
  save(edit db, viewer, id, Answer { ..answer, doubt: Doubt { raised_by: user.id, reason } })
}

export mutation take_back(user: User, edit db: State, now: Now, id: ClaimId) {
  viewer = access.viewer_for(db, user, now)
  answer = claim_for(db, viewer, id, :take_back_doubt)
  save(edit db, viewer, id, Answer { ..answer, doubt: none })
}

export mutation settle(user: User, edit db: State, now: Now, id: ClaimId, stands: Bool) {
  viewer = access.viewer_for(db, user, now)
  answer = claim_for(db, viewer, id, :settle)
  ruling = Ruling { made_by: user.id, made_on: viewer.today, stands }
  save(edit db, viewer, id, Answer { ..answer, ruling })
}

// Turns the player's own claim into a miss, whether or not anyone has doubted it.
export mutation own_up(user: User, edit db: State, now: Now, feat: FeatId) {
  viewer = access.viewer_for(db, user, now)
  id = ClaimId { feat, player_id: user.id }
  answer = claim_for(db, viewer, id, :own_up)
  ruling = Ruling { made_by: user.id, made_on: viewer.today, stands: false }
  save(edit db, viewer, id, Answer { ..answer, ruling })
}

// Returns the claim if the viewer may make this move on it.
fn claim_for(db: State, viewer: Viewer, id: ClaimId, move: ClaimMove) -> Answer {
  sheet = access.open_game(db, viewer, id.feat.game)
  round = access.round(db, viewer, id.feat.game, id.feat.number)
  answer = access.answer(db, viewer, id.feat.game, id.feat.number, id.player_id)
  claimant = sheet.tally_of(id.player_id) else panic("whoever has answered has a seat")
  referee.enforce(referee.claim_refusal(db, viewer, claimant, round, answer, move))
  answer
}

fn save(edit db: State, viewer: Viewer, id: ClaimId, answer: Answer) {
  key = (viewer.family_id, id.feat.game, id.feat.number, id.player_id)
  db.answers.put(key, sealed(viewer.family_id, answer))
}
