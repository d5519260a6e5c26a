// Gathers a game's rows into a Scoresheet, for the family that a Reader is for.
import server/private_rows { Private, Reader }
import ./calendar { Calendar, Day }
import ./game { Answer, Feat, Seat }
import ./line
import ./rules/unsealing { unsealed }
import ./scoresheet { Player, Round, Scoresheet }
import ./state { State }

pub fn load(db: State, reader: Reader, number: Int, today: Day) -> Scoresheet? {
  claim identical(result?.game, db.games.row((reader.owner, number)))
  claim if result is some(sheet) {
    sheet.number == number
      and has_every_round(db, reader, number, sheet.rounds)
      and sheet.players.size == sheet.game.seats.size
      and every i, seat in sheet.game.seats {
        is_seated(db, reader, sheet.players[i], seat, min(today, sheet.game.closed_on else today))
      }
  }

  claim if result is some(sheet) {
    every player in sheet.players { line.is_lined_up(sheet.rounds, player) }
  }

  game = try db.games.get((reader.owner, number))
  last_day = min(today, game.closed_on else today)
  rounds = rounds_of(db, reader, number)
  players = game.seats.map(seat => player_in(db, reader, seat, last_day, rounds))
  Scoresheet { number, game, players, rounds }
}

fn rounds_of(db: State, reader: Reader, game_number: Int) -> List<Round> {
  claim has_every_round(db, reader, game_number, result)
  claim line.have_own_numbers(result)

  var rounds = List<Round>()
  for row in db.feats.all().under((reader.owner, game_number)) {
    invariant every number: Int {
      key = (reader.owner, game_number, number)
      rounds.count(round => round.number == number)
        == Int(db.feats.row(key) is not none and not _rest.rows_left().has(key))
    }

    invariant every round in rounds { is_as_saved(db, reader, game_number, round) }
    invariant line.have_own_numbers(rounds)

    rounds.push(round_with(db, reader, row.key(), row.value()))
  }

  rounds
}

pub fn round_with(
  db: State,
  reader: Reader,
  key: (Text, Int, Int),
  stored: Private<Feat>,
) -> Round {
  Round { number: key.2, feat: opened(stored, reader), answers: answers_to(db, reader, key) }
}

fn answers_to(db: State, reader: Reader, feat_key: (Text, Int, Int)) -> Map<Text, Answer> {
  claim has_every_answer(db, reader, feat_key, result)

  var answers = Map<Text, Answer>()
  for row in db.answers.all().under(feat_key) {
    invariant every player_id: Text {
      key = (feat_key.0, feat_key.1, feat_key.2, player_id)
      answers.has(player_id) == (db.answers.row(key) is not none and not _rest.rows_left().has(key))
    }

    invariant every player_id, answer in answers {
      db.answers.row((feat_key.0, feat_key.1, feat_key.2, player_id)) is some(stored)
        and identical(stored.read(reader), some(answer))
    }

    answers[row.key().3] = opened(row.value(), reader)
  }

  answers
}

pub fn calendar_of(db: State, reader: Reader, person_id: Str) -> Calendar {
  stored = db.calendars.get((reader.owner, person_id)) else return Calendar {}
  opened(stored, reader)
}

// These two claims tell each rule's proof what it will find in a row, which is slow to work out.
pub fn sealed<T: Copy + Owned>(family_id: Str, take row: T) -> Private<T> {
  claim result.owner == family_id and identical(unsealed(result), old row)

  Private(family_id, row)
}

pub fn opened<T: Copy + Owned>(stored: Private<T>, reader: Reader) -> T {
  claim identical(result, unsealed(stored)) and identical(some(result), stored.read(reader))

  stored.read(reader) else panic("that row is another family's")
}

fn player_in(db: State, reader: Reader, seat: Seat, last_day: Day, rounds: [Round]) -> Player {
  var player = Player {
    id: seat.player_id,
    calendar: calendar_of(db, reader, seat.player_id),
    as_of: min(last_day, seat.left_on else last_day),
    has_left: seat.left_on is not none,
  }

  line.line_up(edit player, rounds)
  player
}

// ## Proofs

// The player is the one in this seat, with their own days. Time stops for them when they leave.
pub spec fn is_seated(
  db: State,
  reader: Reader,
  player: Player,
  seat: Seat,
  last_day: Day,
) -> Bool {
  opaque
  player.id == seat.player_id
    and player.has_left == (seat.left_on is not none)
    and player.as_of == min(last_day, seat.left_on else last_day)
    and match db.calendars.row((reader.owner, seat.player_id)) {
      some(stored) => identical(stored.read(reader), some(player.calendar))
      none => player.calendar.marks.is_empty()
    }
}

// Each of the game's feats is there once, with its answers, and nothing else is.
pub spec fn has_every_round(db: State, reader: Reader, game_number: Int, rounds: [Round]) -> Bool {
  opaque
  each_is_there_once = every number: Int {
    rounds.count(round => round.number == number)
      == Int(db.feats.row((reader.owner, game_number, number)) is not none)
  }

  each_is_there_once and every round in rounds { is_as_saved(db, reader, game_number, round) }
}

pub spec fn is_as_saved(db: State, reader: Reader, game_number: Int, round: Round) -> Bool {
  key = (reader.owner, game_number, round.number)
  db.feats.row(key) is some(stored)
    and identical(stored.read(reader), some(round.feat))
    and has_every_answer(db, reader, key, round.answers)
}

pub spec fn has_every_answer(
  db: State,
  reader: Reader,
  feat_key: (Text, Int, Int),
  answers: Map<Text, Answer>,
) -> Bool {
  every player_id: Text {
    match db.answers.row((feat_key.0, feat_key.1, feat_key.2, player_id)) {
      some(stored) =>
        answers.has(player_id) and identical(stored.read(reader), answers.get(player_id))
      none => not answers.has(player_id)
    }
  }
}
