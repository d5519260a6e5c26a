// Three at a time: the day on which each feat starts running for a player. Like a strike, that's
// worked out afresh from what people did and when.
import ../share/game_terms { max_running_feats }
import ./calendar { Calendar, Day }
import ./scoresheet { Round }

// By the feat's number. For one that's still in line, it's the day that it would start if nothing
// else happened.
pub fn start_days(rounds: [Round], player_id: Str, days: Calendar) -> Map<Int, Day> {
  // A feat has room from the day that all but two of the earlier ones have stopped, so only the
  // three latest stops matter. They're kept in order.
  var starts = Map<Int, Day>(), latest_stops = List<Day>()
  for round in rounds {
    if not round.feat.challenged.has(player_id) { continue }

    start = if round.feat.joins_line and latest_stops.size == max_running_feats {
      max(round.feat.set_on, latest_stops[0])
    } else {
      round.feat.set_on
    }

    starts[round.number] = start
    latest_stops.push(stop_day(round, player_id, days, start))
    latest_stops.sort()
    if latest_stops.size > max_running_feats { _ = latest_stops.remove(0) }
  }

  starts
}

// The day that it stops running, or leaves the line. A call-off with no date is older than any feat
// that could be waiting.
fn stop_day(round: Round, player_id: Str, days: Calendar, start: Day) -> Day {
  if round.answers.get(player_id) is some(answer) { return answer.reported_on }

  strike_day = days.deadline(start) + 1
  if round.feat.called_off_by is none { return strike_day }
  min(strike_day, round.feat.called_off_on else round.feat.set_on)
}
