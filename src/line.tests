import server/scenarios { TestClient }
import ./board { Board }
import ./game { Feat, Game }
import ./helpers/moves {
  claim_by, feat_number, go_to_work, match_feat, miss_feat, set_feat, skip_days,
}
import ./helpers/readings { board_for, saved_turns, strikes, user_id }
import ./helpers/rows {
  called_off, feat_by, matched_on, new_game, put_answer, put_feat, put_work_days, with_game,
}
import ./helpers/setups { Kellys, pile }
import ./main { play }
import ./state { State }
import ./access
import ./doubts
import ./feats
import ./games

// How Dad's try at each feat stands, from the oldest. A number is a deadline's day of the month.
fn dads_tries(shown: Board) -> Text {
  shown.feats.reversed()
    .filter(feat => feat.setter != "Dad")
    .map(feat => {
      match feat.tries.first()?.state {
        some(:trying(left)) => "{left.deadline.day}"
        some(:in_line) => "line"
        some(:ran_out(deadline)) => "ran out {deadline.day}"
        else => "-"
      }
    })
    .join(", ")
}

fn as_seen_by(member: TestClient) -> Text { dads_tries(board_for(member)) }

test "the next in line starts when a running feat is answered or called off" with scenarios {
  play(() => {
    Kellys { mom, dad, .. } = pile()
    expect as_seen_by(mom) == "17, 17, 17, line, line, line"
    skip_days(14)
    match_feat(dad, 2)
    expect as_seen_by(mom) == "17, -, 17, 18, line, line"
    match_feat(dad, 6)
    mom.send(Server.doubts.raise(claim_by(dad, 2), ""))
    expect as_seen_by(mom) == "17, -, 17, 18, line, -"

    skip_days(1)
    mom.send(Server.feats.call_off(feat_number(1)))
    expect as_seen_by(mom) == "-, -, 17, 18, 19, -"
    go_to_work(dad, 18, 18)
    expect as_seen_by(mom) == "-, -, 17, 19, 20, -"
  })
}

test "calling off or missing a feat that's in line starts no other" with scenarios {
  play(() => {
    Kellys { mom, dad, .. } = pile()
    mom.send(Server.feats.call_off(feat_number(4)))
    miss_feat(dad, 5)
    expect as_seen_by(mom) == "17, 17, 17, -, -, line" and strikes(mom) == [0, 1]
  })
}

test "silence costs three strikes at a time, and the next three get their own days" with scenarios {
  play(() => {
    mom = pile().mom
    skip_days(16)
    expect strikes(mom) == [0, 0]
    skip_days(1)
    expect strikes(mom) == [0, 3]
    expect as_seen_by(mom) == "ran out 17, ran out 17, ran out 17, 21, 21, 21"
    skip_days(3)
    expect strikes(mom) == [0, 3]
    skip_days(1)
    expect strikes(mom) == [0, 5] and board_for(mom).headline == :won("Mom")
    expect as_seen_by(mom) == "ran out 17, ran out 17, ran out 17, ran out 21, ran out 21, -"
  })
}

test "the last one in loses their saved turns, and wins once the line is answered" with scenarios {
  play(() => {
    Kellys { mom, dad, .. } = pile()
    for number in 7..=11 {
      set_feat(dad)
      expect saved_turns(mom) == [0, 12 - number]
      miss_feat(mom, number)
    }

    expect saved_turns(mom) == [0, 0]
    expect set_feat(dad) fails e and e.message == "There are no more turns in this game."
    for number in 1..=3 { match_feat(dad, number) }
    expect board_for(mom).headline == :last_stand("Dad")
    expect as_seen_by(mom) == "-, -, -, 17, 17, 17"
    for number in 4..=6 { match_feat(dad, number) }
    expect board_for(mom).headline == :won("Dad")

    mom.send(Server.games.start([user_id(mom), user_id(dad)]))
    expect saved_turns(mom) == [0, 0]
  })
}

test "a feat that's in line doesn't count once the game has ended" with scenarios {
  play(() => {
    Kellys { mom, dad, .. } = pile()
    mom.send(Server.games.end(1))
    expect board_for(dad).feats.all(it => it.tries[0].state is :dropped)
  })
}

// ## Feats from before there was a line
// No call can make one, so these write the rows. Days are those of January 1970.

fn january(day: Int) -> Day { day - 1 }

fn moms_feat(set_on: Int = 1) -> Feat {
  Feat { ..feat_by("mom", january(set_on)), challenged: ["dad"] }
}

const old_feat = Feat { ..moms_feat(), joins_line: false }

// Mom set four feats on the 1st. Dad has marked the 1st to the 14th.
fn old_game() -> State {
  var db = with_game(Game { ..new_game(), seats: new_game().seats[..2] })
  put_work_days(edit db, "dad", List.filled_by(14, day => day))
  for number in 1..=4 { put_feat(edit db, old_feat, number: number) }
  db
}

fn tries_on(db: State, day: Int) -> Text {
  viewer = access.viewer_with_id(db, "mom", Moment.epoch() + 24h * january(day))
    else panic("Mom is a member")
  dads_tries(board.board_of(db, viewer, access.numbered_game(db, viewer, 1)))
}

test "old feats all run from the day that they were set, and a new one waits for room" {
  var db = old_game()
  expect tries_on(db, 1) == "17, 17, 17, 17"
  put_feat(edit db, moms_feat(), number: 5)
  expect tries_on(db, 1) == "17, 17, 17, 17, line"
  expect tries_on(db, 18) == "ran out 17, ran out 17, ran out 17, ran out 17, 21"
  put_answer(edit db, "dad", matched_on(january(15)), number: 1)
  expect tries_on(db, 15) == "-, 17, 17, 17, line"
  put_answer(edit db, "dad", matched_on(january(16)), number: 2)
  expect tries_on(db, 16) == "-, -, 17, 17, 19"
}

test "an old call-off, which has no date, holds up no new feat" {
  var db = old_game()
  for number in 1..=2 {
    put_feat(edit db, called_off(old_feat, "mom", day: none), number: number)
  }

  for number in 5..=6 { put_feat(edit db, moms_feat(set_on: 15), number: number) }
  expect tries_on(db, 15) == "-, -, 17, 17, 18, line"
}
