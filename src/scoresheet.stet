// How a game stands on a given day: each player's strikes, whose turn it is, and who has won.
import ../share/game_terms { strikes_to_go_out }
import ./calendar { Calendar, Day }
import ./game { Answer, Feat, Game }
import ./line

// `as_of` is today, or else the day that the game was closed or the player left, if that's earlier.
// No deadline passes for them after it. `start_days` comes from line.stet.
pub data Player {
  id: Text,
  calendar: Calendar,
  as_of: Day,
  has_left: Bool = false,
  start_days: Map<Int, Day> = Map(),
}

// The day that this feat starts running for them.
pub fn Player.start_of(self, round: Round) -> Day {
  @start_days.get(round.number) else round.feat.set_on
}

// A feat, and its answers by player.
pub data Round { number: Int, feat: Feat, answers: Map<Text, Answer> = Map() }

// `players` is in the order of the game's seats, and `rounds` in the order that they were set.
pub data Scoresheet { number: Int, game: Game, players: List<Player>, rounds: List<Round> }

pub fn Scoresheet.player(self, id: Str) -> read Player? {
  claim if result is some(found) {
    found.id == id and any player in @players { identical(player, found) }
  }

  claim if result is none {
    every player in @players { player.id != id }
  }

  @players.first_where(it => it.id == id)
}

// What one feat has come to for one player. An `open` one has no deadline while it's in line.
// `struck` has the day that the strike was given.
pub type Outcome = not_asked | open(deadline: Day?) | matched | in_doubt | struck(on: Day)

pub fn Round.outcome(self, player: Player) -> Outcome {
  // A feat never gives its setter a strike, and nor does one that was called off.
  claim if player.id == @feat.setter_id or @feat.called_off_by is not none { result is :not_asked }

  // Someone who hasn't answered gets a strike just when their deadline has passed.
  claim if result is not :not_asked and not @answers.has(player.id) {
    (result is :struck(_)) == (player.calendar.deadline(player.start_of(self)) < player.as_of)
  }

  // Someone who has answered gets one just when they missed, or the claim was ruled a miss.
  claim if result is not :not_asked and @answers.get(player.id) is some(given) {
    (result is :struck(_)) == (not given.did_match or given.ruling?.stands == false)
  }

  // A strike dates from the miss, from the ruling, or from the day after the deadline.
  claim if result is :struck(day) {
    match @answers.get(player.id) {
      some(given) => if given.did_match {
        given.ruling?.made_on == day
      } else {
        given.reported_on == day
      }
      none => day == player.calendar.deadline(player.start_of(self)) + 1
    }
  }

  claim (result is not :not_asked)
    == (@feat.challenged.has(player.id) and @feat.called_off_by is none)

  // A try is undecided just while there's still time to answer, or a doubt waits for a ruling.
  claim if result is not :not_asked {
    (result is :open(_) | :in_doubt) == match @answers.get(player.id) {
      some(given) => given.did_match and given.doubt is not none and given.ruling is none
      none => player.as_of <= player.calendar.deadline(player.start_of(self))
    }
  }

  // It has a deadline just once it has started running.
  claim if result is :open(due) { (due is not none) == (player.start_of(self) <= player.as_of) }

  if @feat.called_off_by is not none or not @feat.challenged.has(player.id) { return :not_asked }
  if @answers.get(player.id) is some(answer) { return outcome_of(answer) }

  start = player.start_of(self)
  deadline = player.calendar.deadline(start)
  if start > player.as_of { return :open(none) }
  if deadline < player.as_of { :struck(deadline + 1) } else { :open(deadline) }
}

fn outcome_of(answer: Answer) -> Outcome {
  if not answer.did_match { return :struck(answer.reported_on) }
  match answer.ruling {
    some(ruling) => if ruling.stands { :matched } else { :struck(ruling.made_on) }
    none => if answer.doubt is none { :matched } else { :in_doubt }
  }
}

pub fn Scoresheet.strikes(self, player: Player) -> Int {
  // No more than one for each feat that somebody else set.
  claim result <= @rounds.count(round => round.feat.setter_id != player.id)
  claim result == min(5, @rounds.count(round => round.outcome(player) is :struck(_)))

  min(strikes_to_go_out, @rounds.count(round => round.outcome(player) is :struck(_)))
}

// The day and the feat's number for each of the player's strikes, even any after they went out.
fn Scoresheet.dated_strikes(self, player: Player) -> List<(Day, Int)> {
  claim result.size == @rounds.count(round => round.outcome(player) is :struck(_))
  claim every round in @rounds {
    if round.outcome(player) is :struck(day) { result.has((day, round.number)) }
  }

  claim every strike in result {
    any round in @rounds {
      round.number == strike.1 and round.outcome(player) == :struck(strike.0)
    }
  }

  @rounds.filter_map(round => {
    if round.outcome(player) is :struck(day) { some((day, round.number)) } else { none }
  })
}

// The numbers of the feats that gave the player their strikes, earliest first. Any that come after
// the player went out don't count.
pub fn Scoresheet.costly_feats(self, player: Player) -> List<Int> {
  spec all = @dated_strikes(player)
  claim result.size == min(5, all.size)

  // A strike is only left out if five others came before it, and only counts if they didn't.
  claim every strike in all { result.has(strike.1) or count_before(all, strike) >= 5 }
  claim every number in result {
    any strike in all { strike.1 == number and count_before(all, strike) < 5 }
  }

  var struck = @dated_strikes(player)
  struck.sort()
  prove every at, strike in struck {
    count_before(all, strike) <= at
      and (at < 5 or struck[4].1 == strike.1 or count_before(all, strike) >= 5)
  } by {
    rank_in_sorted(struck, at)
    prove count_before(all, strike) == count_before(struck, strike)
  }

  struck.truncate(strikes_to_go_out)
  struck.map(((_, number)) => number)
}

pub fn Scoresheet.is_in(self, player: Player) -> Bool {
  claim result == (not player.has_left and @strikes(player) < 5)

  not player.has_left and @strikes(player) < strikes_to_go_out
}

// What a player's whole game means for any one feat. `is_live` says whether anything can still
// happen to their tries.
pub data Tally { player: Player, is_live: Bool, costly_feats: List<Int> }

fn Scoresheet.tally(self, player: Player) -> Tally {
  is_live = @game.closed_on is none and @is_in(player)
  Tally { player, is_live, costly_feats: @costly_feats(player) }
}

pub fn Scoresheet.tally_of(self, id: Str) -> Tally? { @tally(try @player(id)) }

pub fn Scoresheet.tallies(self) -> List<Tally> { @players.map(player => @tally(player)) }

pub fn Scoresheet.players_in(self) -> List<Player> { @players.filter(player => @is_in(player)) }

// In a `last_stand`, the only player left still has a feat to answer or a claim in doubt. They
// haven't won yet, or being away while the others went out would be a way to win.
pub type Status =
  | playing
  | last_stand(player_id: Text)
  | won(player_id: Text)
  | all_out
  | ended_early

pub fn Scoresheet.status(self) -> Status {
  // Nobody wins while another player is in, or while a feat could still put them out.
  claim if result is :won(id) {
    every player in @players { not @is_in(player) or (player.id == id and @is_safe(player)) }
  }

  // Nobody wins who is out, or was never playing.
  claim if result is :won(id) | :last_stand(id) {
    any player in @players { player.id == id and @is_in(player) }
  }

  // The last player in does win, once they're safe, even if a parent then ends the game.
  spec still_in = @players.count(player => @is_in(player))
  claim every player in @players {
    if still_in == 1 and @is_in(player) and @is_safe(player) { result == :won(player.id) }
  }

  claim (result is :all_out) == (still_in == 0)
  claim (result is :playing) == (still_in >= 2 and @game.closed_on is none)
  claim if result is :last_stand(_) { still_in == 1 and @game.closed_on is none }
  claim if result is :ended_early { @game.closed_on is not none }

  unfinished: Status = match @players_in()[..] {
    [] => return :all_out
    [last] if not @has_loose_ends(last) => return :won(last.id)
    [last] => :last_stand(last.id)
    else => :playing
  }

  if @game.closed_on is none { unfinished } else { :ended_early }
}

// They have no feat left to answer, and no claim in doubt.
pub spec fn Scoresheet.is_safe(self, player: Player) -> Bool {
  every round in @rounds { round.outcome(player) is not (:open(_) | :in_doubt) }
}

fn Scoresheet.has_loose_ends(self, player: Player) -> Bool {
  @rounds.any(round => round.outcome(player) is :open(_) | :in_doubt)
}

pub fn Scoresheet.has_feat_to_answer(self, id: Str) -> Bool {
  claim result == any player in @players {
    player.id == id and any round in @rounds { round.outcome(player) is :open(_) }
  }

  @players.any(player => player.id == id and @rounds.any(it => it.outcome(player) is :open(_)))
}

pub fn Scoresheet.is_over(self) -> Bool {
  claim result == (@status() is not (:playing | :last_stand(_)))

  @status() is :won(_) | :all_out | :ended_early
}

// The position of the player who sets the next feat.
pub fn Scoresheet.seat_to_set(self) -> Size? {
  claim if result is some(seat) { seat < @players.size and @is_in(@players[seat]) }

  // It's always somebody's turn while the game is being played, and nobody who is in is passed
  // over.
  claim (result is not none) == (@status() is :playing)
  claim if result is some(seat) {
    every other, player in @players {
      not @is_in(player) or @places_to_wait(seat) <= @places_to_wait(other)
    }
  }

  if @status() is not :playing { return none }
  for step in 0..@players.size {
    invariant every other, player in @players {
      not @is_in(player) or @places_to_wait(other) >= step
    }

    seat = (@game.next_seat + step) % @players.size
    if @is_in(@players[seat]) { return seat }
  }

  none
}

// How far round the table a seat is from the one that's next in line.
pub spec fn Scoresheet.places_to_wait(self, seat: Int) -> Int {
  next = @game.next_seat % @players.size
  if seat >= next { seat - next } else { seat + @players.size - next }
}

pub fn Scoresheet.next_setter(self) -> Player? {
  claim if @seat_to_set() is some(seat) {
    identical(result, some(@players[seat]))
  } else {
    result is none
  }

  @players[try @seat_to_set()]
}

// How many saved turns they could spend.
pub fn Scoresheet.saved_turns(self, id: Str) -> Int {
  claim 0 <= result <= 5

  // They lapse when their player is out, or fewer than two are in, or the game ends, and only then.
  claim result
    == if @player(id) is some(player)
        and @is_in(player)
        and @players.count(other => @is_in(other)) >= 2
        and @game.closed_on is none {
          @game.saved_by(id)
        } else {
          0
        }

  player = @player(id) else return 0
  saved = @game.saved_by(id)
  if saved > 0 and @is_in(player) and @status() is :playing { saved } else { 0 }
}

// ## Proofs

// Once a feat has given a strike, neither time nor a change to the player's days undoes or moves
// it, and nor does anything that happens to the other feats.
pub proof fn strike_is_settled(
  before: [Round],
  player: Player,
  after: [Round],
  later: Player,
  at: Int,
) {
  require line.may_follow(before, player, after, later) and 0 <= at < before.size
  require identical(after[at].feat, before[at].feat)
    and after[at].answers.get(player.id) == before[at].answers.get(player.id)
  claim if before[at].outcome(player) is :struck(day) { after[at].outcome(later) == :struck(day) }

  if not after[at].answers.has(player.id) and after[at].feat.called_off_by is none {
    line.silence_is_settled(before, player, after, later, at)
  }
}

// Calling off a feat that isn't one of a player's costly ones takes no strike from them, so it
// can't bring them back in. Nor does it give them one, by moving the line up.
pub proof fn call_off_wipes_no_strike(
  before: Scoresheet,
  after: Scoresheet,
  at: Int,
  player: Player,
  later: Player,
) {
  require 0 <= at < before.rounds.size
    and not before.costly_feats(player).has(before.rounds[at].number)
  require after.rounds.size == before.rounds.size
    and after.rounds[at].feat.called_off_by is not none
  require every i, round in before.rounds { i == at or identical(after.rounds[i], round) }
  require line.may_follow(before.rounds, player, after.rounds, later)
    and later.as_of == player.as_of
  require every round in after.rounds { round.outcome(later) returns _ }
  require every round in before.rounds { round.outcome(player) returns _ }
  claim after.strikes(later) == before.strikes(player)

  prove every i, round in after.rounds {
    (round.outcome(later) is :struck(_)) == (round.outcome(player) is :struck(_))
  } by {
    if i != at and not round.answers.has(player.id) and round.feat.called_off_by is none {
      line.silence_is_settled(before.rounds, player, after.rounds, later, i)
    }
  }

  count_same(
    after.rounds,
    round => round.outcome(later) is :struck(_),
    round => round.outcome(player) is :struck(_),
  )

  prove identical(after.rounds, before.rounds.with_item_at(at, after.rounds[at]))

  count_with(before.rounds, at, after.rounds[at], round => round.outcome(player) is :struck(_))
  if before.rounds[at].outcome(player) is :struck(day) {
    all = before.dated_strikes(player)
    prove count_before(all, (day, before.rounds[at].number)) >= 5
    prove all.size >= 6
  }
}

// How many strikes came on an earlier day than `this`, or on that day from an earlier feat.
spec fn count_before(strikes: [(Day, Int)], this: (Day, Int)) -> Int {
  strikes.count(other => other.0 < this.0 or (other.0 == this.0 and other.1 < this.1))
}

proof fn rank_in_sorted(strikes: [(Day, Int)], at: Int) {
  require 0 <= at < strikes.size
  require every j in 0..strikes.size {
    every i in 0..j { strikes[i] <= strikes[j] }
  }

  claim count_before(strikes, strikes[at]) <= at
  claim at < 5 or strikes[4].1 == strikes[at].1 or count_before(strikes, strikes[at]) >= 5

  prove strikes == strikes[..at] + strikes[at..]
  prove count_before(strikes[at..], strikes[at]) == 0

  if at >= 5 and strikes[4].1 != strikes[at].1 {
    prove strikes == strikes[..5] + strikes[5..]
    prove count_before(strikes[..5], strikes[at]) == 5
  }
}
