// Three at a time: the day on which each feat starts running for a player. Like a strike, that's
// worked out afresh from what people did and when.
import ../share/game_terms { max_running_feats }
import ./calendar { Day, free_days }
import ./game { Feat }
import ./scoresheet { Player, Round }

// Fills in the player's `start_days`. A feat that's still in line gets the day that it would start
// if nothing else happened.
pub fn line_up(edit player: Player, rounds: [Round]) {
  claim if have_own_numbers(rounds) { is_lined_up(rounds, player) }
  claim identical(player, Player { ..old player, start_days: player.start_days })

  // A feat has room from the day that all but two of the earlier ones have stopped, so only the
  // three latest stops matter. They're kept in order.
  var latest_stops = List<Day>()
  for at, round in rounds {
    invariant identical(player, Player { ..old player, start_days: player.start_days })
    invariant latest_stops.size <= 3 and is_ascending(latest_stops)
    invariant if have_own_numbers(rounds) {
      is_lined_up(rounds[..at], player) and stand_for(latest_stops, rounds[..at], player)
    }

    spec (was, stops_were) = (player, latest_stops)
    if round.feat.challenged.has(player.id) {
      start = if round.feat.joins_line and latest_stops.size == max_running_feats {
        max(round.feat.set_on, latest_stops[0])
      } else {
        round.feat.set_on
      }

      player.start_days[round.number] = start
      keep_latest(edit latest_stops, stop_day(round, player))
    }

    prove if have_own_numbers(rounds) {
      is_lined_up(rounds[..at + 1], player) and stand_for(latest_stops, rounds[..at + 1], player)
    } by {
      prove rounds[..at + 1] == rounds[..at] + [round]
      later_starts_change_nothing(rounds[..at], was, player)
      one_more(rounds[..at + 1], at, player, stops_were, latest_stops)
    }
  }
}

// The day that it stops running, or leaves the line. A call-off with no date is older than any feat
// that could be waiting.
fn stop_day(round: Round, player: Player) -> Day {
  claim every day: Day {
    is_unfinished(round, player, day) == (round.feat.challenged.has(player.id) and day < result)
  }

  if round.answers.get(player.id) is some(answer) { return answer.reported_on }

  start = player.start_of(round)
  deadline = player.calendar.deadline(start)
  prove every day: Day {
    (deadline < day) == (free_days(player.calendar, start, day - 1) >= 3)
  } by {
    calendar.late_after_three_free_days(player.calendar, start, day)
  }

  if round.feat.called_off_by is none { return deadline + 1 }
  min(deadline + 1, round.feat.called_off_on else round.feat.set_on)
}

fn keep_latest(edit stops: List<Day>, stop: Day) {
  proved require stops.size <= 3
  claim stops.size <= 3 and is_ascending(stops)
  claim every day: Day {
    count_after(stops, day) == min(3, count_after(old stops, day) + Int(stop > day))
  }

  stops.push(stop)
  stops.sort()
  spec all = stops
  prove every day: Day {
    count_after(all, day) == count_after(old stops, day) + Int(stop > day)
  }

  if stops.size > max_running_feats {
    _ = stops.remove(0)
    prove all == [all[0]] + stops
    prove every day: Day { count_after(stops, day) == min(3, count_after(all, day)) } by {
      first_decides(all, day)
    }
  }
}

// ## Proofs

pub spec fn have_own_numbers(rounds: [Round]) -> Bool {
  every j in 0..rounds.size {
    every i in 0..j { rounds[i].number != rounds[j].number }
  }
}

// The feat is running or in line once that day's answers, call-offs and strikes have happened.
pub spec fn is_unfinished(round: Round, player: Player, day: Day) -> Bool {
  opaque
  round.feat.challenged.has(player.id) and match round.answers.get(player.id) {
    some(answer) => day < answer.reported_on
    none => free_days(player.calendar, player.start_of(round), day - 1) < 3
      and (round.feat.called_off_by is none
        or day < (round.feat.called_off_on else round.feat.set_on))
  }
}

pub spec fn count_unfinished(rounds: [Round], player: Player, day: Day) -> Int {
  rounds.count(round => is_unfinished(round, player, day))
}

// A feat starts once it has been set and fewer than three earlier ones are unfinished. One from
// before there was a line doesn't wait.
pub spec fn has_started(earlier: [Round], round: Round, player: Player, day: Day) -> Bool {
  round.feat.set_on <= day
    and (not round.feat.joins_line or count_unfinished(earlier, player, day) < 3)
}

pub spec fn is_lined_up(rounds: [Round], player: Player) -> Bool {
  opaque
  every at, round in rounds {
    not round.feat.challenged.has(player.id) or every day: Day {
      (player.start_of(round) <= day) == has_started(rounds[..at], round, player, day)
    }
  }
}

pub spec fn is_running(round: Round, player: Player, day: Day) -> Bool {
  player.start_of(round) <= day and is_unfinished(round, player, day)
}

// On any day, a feat only runs if fewer than three earlier ones do, unless it's from before there
// was a line. So at most three of the newer kind ever run.
pub proof fn at_most_three_run(rounds: [Round], player: Player, day: Day) {
  require is_lined_up(rounds, player)
  claim every at, round in rounds {
    if round.feat.joins_line and is_running(round, player, day) {
      rounds[..at].count(earlier => is_running(earlier, player, day)) < 3
    }
  }

  claim rounds.count(round => round.feat.joins_line and is_running(round, player, day)) <= 3
  decreases rounds.size

  if rounds.is_empty() { return }
  last = rounds.size - 1
  prove every at in 0..last { rounds[..last][..at] == rounds[..at] }
  at_most_three_run(rounds[..last], player, day)
  prove rounds == rounds[..last] + [rounds[last]]
  prove rounds[..last].count(it => is_running(it, player, day))
    <= count_unfinished(rounds[..last], player, day)
  prove rounds[..last].count(it => it.feat.joins_line and is_running(it, player, day))
    <= count_unfinished(rounds[..last], player, day)
}

// A feat has a deadline just while it's running, and silence gives its strike just as it has run
// for three whole free days.
pub proof fn only_running_feats_count_days(rounds: [Round], at: Int, player: Player) {
  require is_lined_up(rounds, player) and 0 <= at < rounds.size
  require not rounds[at].answers.has(player.id) and rounds[at].feat.called_off_by is none

  spec (round, start) = (rounds[at], player.start_of(rounds[at]))
  claim (round.outcome(player) is :open(some(_))) == is_running(round, player, player.as_of)
  claim if round.outcome(player) is :struck(day) {
    round.feat.set_on <= start
      and free_days(player.calendar, start, day - 1) == 3
      and every earlier in start..day { is_running(round, player, earlier) }
  }

  calendar.late_after_three_free_days(player.calendar, start, player.as_of)
  if round.outcome(player) is :struck(day) {
    prove every earlier in start..day { is_running(round, player, earlier) } by {
      calendar.late_after_three_free_days(player.calendar, start, earlier)
    }
  }
}

// What can become of a feat from the player's `as_of` on: it's called off, or they answer it in
// time. Anyone else's answers, and any doubts and rulings, may change freely.
pub spec fn may_become(was: Round, round: Round, player: Player) -> Bool {
  (by, on) = (round.feat.called_off_by, round.feat.called_off_on)
  identical(round.feat, Feat { ..was.feat, called_off_by: by, called_off_on: on })
    and (identical(round.feat, was.feat)
      or (was.feat.called_off_by is none and on is some(day) and day >= player.as_of))
    and match (was.answers.get(player.id), round.answers.get(player.id)) {
      (some(given), kept) => kept?.reported_on == given.reported_on
      (none, some(given)) =>
        given.reported_on >= player.as_of and is_unfinished(was, player, player.as_of)
      (none, none) => true
    }
}

// The same player and feats, then or later, after anyone has set, answered or called off feats, and
// the player has changed any days that hadn't passed.
pub spec fn may_follow(before: [Round], player: Player, after: [Round], later: Player) -> Bool {
  is_lined_up(before, player)
    and is_lined_up(after, later)
    and later.id == player.id
    and later.as_of >= player.as_of
    and later.calendar.has_same_past(player.calendar, player.as_of)
    and after.size >= before.size
    and every at, was in before { may_become(was, after[at], player) }
}

// None of that makes the player late on the spot. Nor does it undo or move a strike for silence,
// short of calling off that very feat.
pub proof fn silence_is_settled(
  before: [Round],
  player: Player,
  after: [Round],
  later: Player,
  at: Int,
) {
  require may_follow(before, player, after, later) and 0 <= at < before.size
  require not after[at].answers.has(player.id) and after[at].feat.called_off_by is none
  claim if before[at].outcome(player) is :struck(day) { after[at].outcome(later) == :struck(day) }
  claim if after[at].outcome(later) is :struck(day) and day <= player.as_of {
    before[at].outcome(player) == :struck(day)
  }

  if not before[at].feat.challenged.has(player.id) { return }
  past_starts_stay(before, player, after, later, at + 1)
  (start, later_start) = (player.start_of(before[at]), later.start_of(after[at]))
  prove min(start, player.as_of) == min(later_start, player.as_of)
  if start < player.as_of {
    calendar.passed_deadline_stays(player.calendar, later.calendar, start, player.as_of)
    calendar.passed_deadline_stays(later.calendar, player.calendar, start, player.as_of)
  }
}

// By induction on the first `count` feats, the days that have passed look the same afterward.
proof fn past_starts_stay(
  before: [Round],
  player: Player,
  after: [Round],
  later: Player,
  count: Int,
) {
  require may_follow(before, player, after, later) and 0 <= count <= before.size
  claim if count > 0 and before[count - 1].feat.challenged.has(player.id) {
    min(player.start_of(before[count - 1]), player.as_of)
      == min(later.start_of(after[count - 1]), player.as_of)
  }

  claim every day: Day {
    day >= player.as_of
      or count_unfinished(before[..count], player, day)
        == count_unfinished(after[..count], later, day)
  }

  decreases count

  if count == 0 { return }
  at = count - 1
  past_starts_stay(before, player, after, later, at)
  (was, round) = (before[at], after[at])
  prove may_become(was, round, player)
  if was.feat.challenged.has(player.id) {
    first = min(player.start_of(was), later.start_of(round))
    prove (player.start_of(was) <= first) == has_started(before[..at], was, player, first)
    prove (later.start_of(round) <= first) == has_started(after[..at], round, later, first)
    prove min(player.start_of(was), player.as_of) == min(later.start_of(round), player.as_of)
  }

  prove before[..count] == before[..at] + [was] and after[..count] == after[..at] + [round]
  prove every day: Day {
    day >= player.as_of or is_unfinished(was, player, day) == is_unfinished(round, later, day)
  } by {
    if day < player.as_of {
      calendar.same_past_counts_alike(
        player.calendar,
        later.calendar,
        player.start_of(was),
        day - 1,
      )
      calendar.count_never_falls(player.calendar, player.start_of(was), day - 1, player.as_of - 1)
    }
  }
}

spec fn is_ascending(stops: [Day]) -> Bool {
  every j in 0..stops.size {
    every i in 0..j { stops[i] <= stops[j] }
  }
}

spec fn count_after(stops: [Day], day: Day) -> Int { stops.count(stop => stop > day) }

// On any day, these stops show how many of the feats are unfinished, up to three.
spec fn stand_for(stops: [Day], rounds: [Round], player: Player) -> Bool {
  every day: Day {
    count_after(stops, day) == min(3, count_unfinished(rounds, player, day))
  }
}

proof fn first_decides(stops: [Day], day: Day) {
  require is_ascending(stops)
  claim (count_after(stops, day) == stops.size) == (stops.is_empty() or stops[0] > day)
}

proof fn later_starts_change_nothing(rounds: [Round], was: Player, player: Player) {
  require player.id == was.id and identical(player.calendar, was.calendar)
  require every round in rounds { player.start_of(round) == was.start_of(round) }
  require is_lined_up(rounds, was)
  claim is_lined_up(rounds, player)
  claim every day: Day {
    count_unfinished(rounds, player, day) == count_unfinished(rounds, was, day)
  }

  prove every at in 0..=rounds.size {
    every day: Day {
      count_unfinished(rounds[..at], player, day) == count_unfinished(rounds[..at], was, day)
    }
  }
}

proof fn one_more(rounds: [Round], at: Int, player: Player, were: [Day], stops: [Day]) {
  require at >= 0 and rounds.size == at + 1 and were.size <= 3 and is_ascending(were)
  require is_lined_up(rounds[..at], player) and stand_for(were, rounds[..at], player)
  require not rounds[at].feat.challenged.has(player.id)
    or player.start_of(rounds[at])
      == if rounds[at].feat.joins_line and were.size == 3 {
        max(rounds[at].feat.set_on, were[0])
      } else {
        rounds[at].feat.set_on
      }

  require every day: Day {
    count_after(stops, day)
      == min(3, count_after(were, day) + Int(is_unfinished(rounds[at], player, day)))
  }

  claim is_lined_up(rounds, player) and stand_for(stops, rounds, player)

  prove rounds == rounds[..at] + [rounds[at]]
  prove every day: Day {
    (count_unfinished(rounds[..at], player, day) < 3) == (were.size < 3 or were[0] <= day)
  } by {
    first_decides(were, day)
  }

  prove every i in 0..at { rounds[..at][..i] == rounds[..i] }
}
