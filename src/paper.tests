// A model that keeps score as a family would on paper: it crosses off a day each midnight, adds
// each strike as it happens, and hands a token round for the turn. It's written from the rules in
// README.md and NOTES.md. The server works all of that out afresh from what was reported, so the
// two share no code.
import ../share/game_terms { Reason }
import ../share/headline { Headline }

// People are numbered from 0, feats from 1, and days are those of March.
pub const names: List<Text> = ["Mom", "Dad", "Kit", "Ava", "Gran"]

pub type Move =
  | mark(day: Int, reason: Reason?)
  | move_roster(first: Int, shift: Int)
  | set_feat
  | pass
  | save_turn
  | call_off(feat: Int)
  | report(feat: Int, did_match: Bool)
  | doubt(feat: Int, player: Int)
  | take_back(feat: Int, player: Int)
  | settle(feat: Int, player: Int, stands: Bool)
  | own_up(feat: Int)
  | start(players: List<Int>)
  | end
  | deal_in(player: Int)
  | leave
  | remove(member: Int)
  | let_back_in(leaver: Int)
  | set_role(member: Int, is_parent: Bool)
  | rename(number: Int)

// A new name has a number after the first one, so no two people share a name.
pub fn numbered_name(person: Int, number: Int) -> Text { "{names[person]} {number}" }

pub type Stage =
  | in_line
  | trying(days_left: Int)
  | claimed
  | doubted(by: Int)
  | upheld
  | missed
  | ran_out

pub data PaperTry { feat: Int, player: Int, stage: Stage, started_on: Int? = none }
pub data PaperFeat { setter: Int, set_on: Int, is_out_of_turn: Bool }
pub data PaperSeat { player: Int, strikes: Int = 0, saved_turns: Int = 0, has_left: Bool = false }

// `token` is the seat whose turn it is. `last_turn` is the feat that was set on the last turn, if
// any.
pub data PaperGame {
  seats: List<PaperSeat>,
  token: Int = 0,
  last_turn: Int? = none,
  feats: List<PaperFeat> = [],
  tries: List<PaperTry> = [],
  is_closed: Bool = false,
}

// `parent_days` has each person and day on which they were a parent, until they leave.
// `own_names` has what each calls themselves, and `written_names` what the family's paper says.
pub data Paper {
  today: Int = 1,
  marked: Map<(Int, Int), Reason> = Map(),
  members: Set<Int> = Set.of([0, 1, 2, 3, 4]),
  parents: Set<Int> = Set.of([0, 1]),
  parent_days: Set<(Int, Int)> = Set.of([(0, 1), (1, 1)]),
  own_names: List<Text> = names,
  written_names: List<Text> = names,
  earlier_games: List<PaperGame> = [],
  game: PaperGame,
}

// ## How a game stands

pub fn PaperGame.still_in(self) -> List<Int> {
  @seats.filter(seat => seat.strikes < 5 and not seat.has_left).map(seat => seat.player)
}

pub fn PaperGame.is_live(self, player: Int) -> Bool { not @is_closed and @still_in().has(player) }

pub fn PaperGame.headline(self, written: [Text] = names) -> Headline {
  still_in = @still_in()
  if still_in.size >= 2 {
    return if @is_closed { :ended_early } else { :playing }
  }

  last = still_in.first() else return :all_out
  is_waiting =
    @tries.any(it => it.player == last and it.stage is :in_line | :trying(_) | :doubted(_))
  if not is_waiting { return :won(written[last]) }
  if @is_closed { :ended_early } else { :last_stand(written[last]) }
}

// The last player in, while only doubts stand between them and the win.
pub fn PaperGame.winner_on_hold(self) -> Int? {
  if @headline() is not :last_stand(_) { return none }
  last = @still_in()[0]
  if @tries.any(it => it.player == last and it.stage is :in_line | :trying(_)) {
    none
  } else {
    last
  }
}

pub fn PaperGame.setter(self) -> Int? {
  if @headline() is :playing { @seats[@token].player } else { none }
}

// A try that can no longer matter has no stage.
fn PaperGame.live_stage(self, feat: Int, player: Int) -> Stage? {
  if not @is_live(player) { return none }
  @tries.first_where(it => it.feat == feat and it.player == player)?.stage
}

// ## Who may make which move

pub fn Paper.allows(self, person: Int, move: Move) -> Bool {
  if not @members.has(person) { return move is :rename(_) }
  is_parent = @parents.has(person)
  match move {
    :mark(day, _) => day >= @today
    :move_roster(first, shift) => {
      (moving, after) = (@work_days(person, first), @marks_after_move(person, first, shift))
      not moving.is_empty()
        and moving.all(day => day + shift <= @today + 366)
        and (@marked.keys() + after.keys()).all(
          key => key.1 >= @today or after.get(key) == @marked.get(key)
        )
    }
    :set_feat => @game.setter() == person
      or @game.seats.any(seat => seat.player == person and seat.saved_turns > 0)
    :pass => @game.setter() is some(setter)
      and (setter == person or (is_parent and not @marked.has((setter, @today))))
    :save_turn => @game.setter() is some(setter)
      and @marked.has((setter, @today))
      and @game.seats[@game.token].saved_turns < 5
    :call_off(feat) => {
      tries = @game.tries.filter(it => it.feat == feat)
      tries.any(it => it.stage is :in_line | :trying(_) and @game.is_live(it.player))
        and not tries.any(it => it.stage is :missed | :ran_out)
        and @game.live_stage(feat, person) is not some(:doubted(_))
        and (is_parent or @game.feats[feat - 1].setter == person)
    }
    :report(feat, _) => @game.live_stage(feat, person) is some(:in_line | :trying(_))
    :doubt(feat, player) => player != person and @game.live_stage(feat, player) == :claimed
    :take_back(feat, player) => @game.live_stage(feat, player) == :doubted(person)
    :settle(feat, player, _) => @game.live_stage(feat, player) is some(:doubted(_))
      and is_parent
      and (player != person or @has_been_only_parent(person, feat))
    :own_up(feat) => @game.live_stage(feat, person) is some(:claimed | :doubted(_))
    :start(players) => is_parent
      and @game.headline() is not (:playing | :last_stand(_))
      and players.size >= 2
      and players.all(player => @members.has(player))
    :end => is_parent and not @game.is_closed and (@game.winner_on_hold() else person) == person
    :deal_in(player) => is_parent
      and @members.has(player)
      and @game.headline() is :playing
      and not @game.seats.any(seat => seat.player == player)
    :leave => not is_parent or @parents.size > 1 or @members.size == 1
    :remove(member) =>
      is_parent and member != person and @members.has(member) and @game.winner_on_hold() != member
    :set_role(member, _) => is_parent and member != person and @members.has(member)
    :let_back_in(leaver) => is_parent and not @members.has(leaver)
    :rename(_) => true
  }
}

pub fn Paper.has_been_only_parent(self, person: Int, feat: Int) -> Bool {
  @parent_days.all(((parent, day)) => parent == person or day < @game.feats[feat - 1].set_on)
}

// ## Writing it down

pub fn Paper.make(edit self, person: Int, move: Move) {
  match move {
    :mark(day, some(reason)) => @marked[(person, day)] = reason
    :mark(day, none) => _ = @marked.swap_remove((person, day))
    :move_roster(first, shift) => @marked = @marks_after_move(person, first, shift)
    :set_feat => @game.set_feat(person, @today)
    :pass => @game.pass()
    :save_turn => {
      @game.seats[@game.token].saved_turns += 1
      @game.pass()
    }
    :call_off(feat) => @game.call_off(feat)
    :report(feat, did_match) =>
      @game.decide(feat, person, if did_match { :claimed } else { :missed })
    :doubt(feat, player) => @game.decide(feat, player, :doubted(person))
    :take_back(feat, player) => @game.decide(feat, player, :claimed)
    :settle(feat, player, stands) =>
      @game.decide(feat, player, if stands { :upheld } else { :missed })
    :own_up(feat) => @game.decide(feat, person, :missed)
    :start(players) => @start(players)
    :end => @game.is_closed = true
    :deal_in(player) => @game.seats.push(PaperSeat { player })
    :leave => @cross_out(person)
    :remove(member) => @cross_out(member)
    :let_back_in(leaver) => @members.add(leaver)
    :set_role(member, true) => {
      @parents.add(member)
      @parent_days.add((member, @today))
    }
    :set_role(member, false) => _ = @parents.swap_remove(member)
    :rename(number) => @own_names[person] = numbered_name(person, number)
  }

  for member in @members { @written_names[member] = @own_names[member] }
  @game.rub_out_lapsed_turns()
  @game.move_up_the_line(@today)
}

fn Paper.work_days(self, person: Int, first: Int) -> List<Int> {
  @marked.keys()
    .filter(key => key.0 == person and key.1 >= first and @marked.get(key) == :work)
    .map(key => key.1)
    .sorted()
}

// Each is rubbed out and written in again, from the leading end so that none is moved twice.
// Someone who was in the middle of a swing then works on until the days that were put back.
fn Paper.marks_after_move(self, person: Int, first: Int, shift: Int) -> Map<(Int, Int), Reason> {
  var marks = copy @marked, moving = @work_days(person, first)
  if shift > 0 { moving.reverse() }
  for day in moving {
    _ = marks.swap_remove((person, day))
    if not marks.has((person, day + shift)) { marks[(person, day + shift)] = :work }
  }

  if [first - 1, first].all(day => @marked.get((person, day)) == :work) {
    for late in 0..shift { _ = marks.get_or_insert((person, first + late), :work) }
  }

  marks
}

fn Paper.start(edit self, players: [Int]) {
  @earlier_games.push(PaperGame { ..@game, is_closed: true })
  seats = players.map(player => PaperSeat { player })
  @game = PaperGame { seats, token: @earlier_games.size % seats.size }
}

fn Paper.cross_out(edit self, person: Int) {
  _ = @members.swap_remove(person)
  _ = @parents.swap_remove(person)
  @parent_days.retain(((parent, _)) => parent != person)
  if @game.headline() == :won(names[person]) { @game.is_closed = true }
  if not @game.is_live(person) { return }
  @game.seats[@game.seat_of(person)].has_left = true
  @game.hand_token_to(@game.token)
}

pub fn Paper.midnight(edit self) {
  for PaperTry { feat, player, stage, started_on } in copy @game.tries {
    :trying(days_left) = stage else continue
    is_free = started_on != @today and not @marked.has((player, @today))
    if is_free and @game.is_live(player) {
      @game.decide(feat, player, if days_left > 1 { :trying(days_left - 1) } else { :ran_out })
    }
  }

  @today += 1
  @game.rub_out_lapsed_turns()
  @game.move_up_the_line(@today)
  for parent in @parents { @parent_days.add((parent, @today)) }
}

fn PaperGame.set_feat(edit self, setter: Int, today: Int) {
  is_out_of_turn = @setter() != setter
  @feats.push(PaperFeat { setter, set_on: today, is_out_of_turn })
  for player in @still_in() {
    if player != setter {
      @tries.push(PaperTry { feat: @feats.size, player, stage: :in_line })
    }
  }

  if is_out_of_turn { @seats[@seat_of(setter)].saved_turns -= 1 } else { @pass() }
  @last_turn = @feats.size
}

fn PaperGame.pass(edit self) {
  @hand_token_to(@token + 1)
  @last_turn = none
}

fn PaperGame.move_up_the_line(edit self, today: Int) {
  for i, waiting in copy @tries {
    if waiting.stage is not :in_line { continue }
    if @tries.count(it => it.player == waiting.player and it.stage is :trying(_)) < 3 {
      @tries[i] = PaperTry { ..waiting, stage: :trying(3), started_on: today }
    }
  }
}

fn PaperGame.rub_out_lapsed_turns(edit self) {
  still_in = @still_in()
  for edit seat in @seats {
    if @is_closed or still_in.size < 2 or not still_in.has(seat.player) { seat.saved_turns = 0 }
  }
}

fn PaperGame.call_off(edit self, feat: Int) {
  is_unanswered = @tries.all(it => it.feat != feat or it.stage is :in_line | :trying(_))
  setter = @feats[feat - 1].setter
  if is_unanswered and @last_turn == feat and @is_live(setter) {
    seat = @seat_of(setter)
    if @feats[feat - 1].is_out_of_turn {
      @seats[seat].saved_turns += 1
    } else {
      @hand_token_to(seat)
    }
  }

  @tries.retain(it => it.feat != feat)
}

fn PaperGame.decide(edit self, feat: Int, player: Int, stage: Stage) {
  for edit attempt in @tries {
    if attempt.feat == feat and attempt.player == player { attempt.stage = stage }
  }

  if stage is :missed | :ran_out {
    @seats[@seat_of(player)].strikes += 1
    @hand_token_to(@token)
  }
}

// Someone who is out hands it straight on.
fn PaperGame.hand_token_to(edit self, seat: Int) {
  @token = seat % @seats.size
  if not @still_in().is_empty() and not @still_in().has(@seats[@token].player) {
    @hand_token_to(@token + 1)
  }
}

fn PaperGame.seat_of(self, player: Int) -> Int {
  @seats.find_where(seat => seat.player == player) else panic("they have no seat")
}
