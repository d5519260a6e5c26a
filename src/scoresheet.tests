import ./game { Ruling, Seat }
import ./helpers/rows { doubted_by, matched_on, working }

// Mom, Dad and Kit are playing, and it's `today`. Dad works on days 2 to 15.
fn sheet(today: Day, rounds: List<Round>, next_seat: Size = 0) -> Scoresheet {
  players: List<Player> = [
    Player { id: "mom", calendar: Calendar {}, as_of: today },
    Player { id: "dad", calendar: working(List.filled_by(14, i => 2 + i)), as_of: today },
    Player { id: "kit", calendar: Calendar {}, as_of: today },
  ]

  seats = players.map(player => Seat { player_id: player.id })
  Scoresheet { number: 1, game: Game { seats, started_on: 0, next_seat }, players, rounds }
}

// A feat that nobody has answered.
fn round(number: Int, setter_id: Str, set_on: Day = 0) -> Round {
  everyone: List<Text> = ["mom", "dad", "kit"]
  challenged = everyone.filter(id => id != setter_id)
  Round { number, feat: Feat { setter_id, title: "Juggle", details: "", set_on, challenged } }
}

fn rounds_by(setter_id: Str, count: Size) -> List<Round> {
  List.filled_by(count, i => round(i + 1, setter_id))
}

fn all_strikes(score: Scoresheet) -> List<Int> {
  score.players.map(player => score.strikes(player))
}

const claimed = matched_on(1)

test "silence is a strike once each player's own deadline has passed, but never for the setter" {
  rounds = rounds_by("mom", 1)
  expect all_strikes(sheet(3, rounds)) == [0, 0, 0]
  expect all_strikes(sheet(4, rounds)) == [0, 0, 1]
  expect all_strikes(sheet(17, rounds)) == [0, 0, 1]
  expect all_strikes(sheet(18, rounds)) == [0, 1, 1]
  expect all_strikes(sheet(100_000, rounds)) == [0, 1, 1]
}

test "a claim in doubt is no strike until it's ruled a miss" {
  doubted = doubted_by("mom", answer: claimed)
  ruling = Ruling { made_by: "dad", made_on: 9, stands: true }
  expect outcome_of(claimed) is :matched and outcome_of(doubted) is :in_doubt
  expect outcome_of(Answer { ..doubted, ruling }) is :matched
  expect outcome_of(Answer { ..doubted, ruling: Ruling { ..ruling, stands: false } }) == :struck(9)
  expect outcome_of(Answer { ..claimed, did_match: false }) == :struck(1)
}

test "only the five earliest strikes count" {
  var rounds = rounds_by("mom", 6)
  rounds[5].answers["kit"] = Answer { ..claimed, did_match: false }
  score = sheet(4, rounds)
  expect score.strikes(score.players[2]) == 5
  expect score.costly_feats(score.players[2]) == [6, 1, 2, 3, 4]
}

test "of the strikes that come on one day, those from the earlier feats count" {
  score = sheet(4, rounds_by("mom", 7))
  expect score.costly_feats(score.players[2]) == [1, 2, 3, 4, 5]
}

test "the turn goes round, past anyone who is out" {
  expect sheet(4, rounds_by("mom", 4), next_seat: 2).next_setter()?.id == "kit"
  expect sheet(4, rounds_by("mom", 5), next_seat: 2).next_setter()?.id == "mom"
  expect sheet(0, [], next_seat: 3).next_setter()?.id == "mom"
}

test "the last player in wins, and then it's nobody's turn" {
  expect sheet(17, rounds_by("mom", 5)).status() is :playing
  finished = sheet(18, rounds_by("mom", 5))
  expect finished.status() == :won("mom") and finished.next_setter() is none
}

test "nobody wins just by being away while the others go out" {
  var rounds = rounds_by("mom", 5)
  for number in 6..=10 { rounds.push(round(number, "kit")) }
  expect sheet(4, rounds).status() == :last_stand("dad")
  expect sheet(18, rounds).status() is :all_out

  for edit each_round in rounds { each_round.answers["dad"] = claimed }
  expect sheet(18, rounds).status() == :won("dad")
  rounds[0].answers["dad"] = doubted_by("kit", answer: claimed)
  expect sheet(18, rounds).status() == :last_stand("dad")
}
