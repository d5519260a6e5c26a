// Gathers a game's rows into a Scoresheet, for the family that a Reader is for.
import server/private_rows { Private, Reader }
import ./calendar { Calendar, Day }
import ./game { Answer, Feat, Seat }
import ./scoresheet { Player, Round, Scoresheet }
import ./state { State }

pub fn load(db: State, reader: Reader, number: Int, today: Day) -> Scoresheet? {
  saved = try db.games.get((reader.owner, number))
  last_day = min(today, saved.closed_on else today)
  players = saved.seats.map(seat => player_in(db, reader, seat, last_day))
  Scoresheet { number, game: saved, players, rounds: rounds_of(db, reader, number) }
}

fn rounds_of(db: State, reader: Reader, game_number: Int) -> List<Round> {
  var rounds = List<Round>()
  for row in db.feats.all().under((reader.owner, game_number)) {
    rounds.push(round_with(db, reader, row.key(), row.value()))
  }

  rounds
}

pub fn round_with(
  db: State,
  reader: Reader,
  key: (Text, Int, Int),
  stored: Private<Feat>,
) -> Round {
  Round { number: key.2, feat: opened(stored, reader), answers: answers_to(db, reader, key) }
}

fn answers_to(db: State, reader: Reader, feat_key: (Text, Int, Int)) -> Map<Text, Answer> {
  var answers = Map<Text, Answer>()
  for row in db.answers.all().under(feat_key) { answers[row.key().3] = opened(row.value(), reader) }
  answers
}

pub fn calendar_of(db: State, reader: Reader, person_id: Str) -> Calendar {
  stored = db.calendars.get((reader.owner, person_id)) else return Calendar {}
  opened(stored, reader)
}

pub fn opened<T: Copy + Owned>(stored: Private<T>, reader: Reader) -> T {
  stored.read(reader) else panic("that row is another family's")
}

fn player_in(db: State, reader: Reader, seat: Seat, last_day: Day) -> Player {
  Player {
    id: seat.player_id,
    calendar: calendar_of(db, reader, seat.player_id),
    as_of: min(last_day, seat.left_on else last_day),
    has_left: seat.left_on is not none,
  }
}
