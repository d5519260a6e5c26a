// The rules judge every family's rows. The claim in main.stet keeps other code from calling these.
import server/private_rows { Private }
import ../calendar { Calendar }
import ../game { Feat }
import ../saved_games
import ../scoresheet { Round, Scoresheet }
import ../state { State }

pub fn unsealed<T: Copy + Owned>(stored: Private<T>) -> T {
  stored.read(private_rows.read_as(stored.owner)) else panic("its owner can read it")
}

pub fn calendar_in(row: Private<Calendar>?) -> Calendar {
  if row is some(stored) { unsealed(stored) } else { Calendar {} }
}

pub fn scoresheet_of(db: State, family_id: Str, number: Int, now: Moment) -> Scoresheet? {
  home = try db.families.get(family_id)
  saved_games.load(db, private_rows.read_as(family_id), number, home.today(now))
}

pub fn round_in(db: State, key: (Text, Int, Int), stored: Private<Feat>) -> Round {
  saved_games.round_with(db, private_rows.read_as(key.0), key, stored)
}
