// The family that most scenes are about, and the points in a game that they start from.
import server/scenarios { TestClient }
import ./moves {
  admitted, claim_by, founder, give_role, go_to_work, match_feat, miss_feat, pass_turn,
  save_turn_as, set_feat,
}
import ./readings { user_id }
import ../doubts
import ../games

pub data Kellys { mom: TestClient, dad: TestClient, kit: TestClient }

// Mom and Dad are parents, and Kit is a player.
pub fn kellys() -> Kellys {
  mom = founder("Mom")
  (dad, kit) = (admitted(mom, "Dad"), admitted(mom, "Kit"))
  give_role(mom, dad, :parent)
  Kellys { mom, dad, kit }
}

pub fn Kellys.ids(self) -> List<Text> { [user_id(@mom), user_id(@dad), user_id(@kit)] }

// Their first game has begun, with the turns in that order.
pub fn kellys_playing() -> Kellys {
  family = kellys()
  family.mom.send(Server.games.start(family.ids()))
  family
}

// All three play, and Dad has marked March 1 to 14.
pub fn with_dad_away() -> Kellys {
  family = kellys_playing()
  go_to_work(family.dad, 1, 14)
  family
}

// Dad is away, Mom has set feat 1, and Kit has saved Dad's turn, so it's Kit's.
pub fn with_saved_turn() -> Kellys {
  family = with_dad_away()
  set_feat(family.mom)
  save_turn_as(family.kit)
  family
}

// Mom and Dad play alone, and he has marked March 1 to 14. She sets this many feats, and saves his
// turn between one and the next.
pub fn pile(feats: Int = 6) -> Kellys {
  family = kellys()
  family.mom.send(Server.games.start(family.ids()[..2]))
  go_to_work(family.dad, 1, 14)
  for number in 1..=feats {
    if number > 1 { save_turn_as(family.mom) }
    set_feat(family.mom, "Feat {number}")
  }

  family
}

// Mom sets each feat, and the others pass.
pub fn set_feats(family: Kellys, count: Int) {
  for _ in 0..count {
    set_feat(family.mom)
    pass_turn(family.dad)
    pass_turn(family.kit)
  }
}

// Mom sets a feat, Dad matches it, and Kit doubts his claim.
pub fn doubt_dad(family: Kellys) {
  set_feat(family.mom)
  match_feat(family.dad)
  family.kit.send(Server.doubts.raise(claim_by(family.dad), ""))
}

// Five times over, Mom sets a feat that the winner matches, and misses the one that they set.
pub fn beat_mom(mom: TestClient, winner: TestClient) {
  mom.send(Server.games.start([user_id(mom), user_id(winner)]))
  for round in 0..5 {
    set_feat(mom)
    match_feat(winner, 2 * round + 1)
    set_feat(winner)
    miss_feat(mom, 2 * round + 2)
  }
}
