// Plays random games on the real server, beside the model in paper.tests. The server has to allow
// just the moves that the model does, and show the same board.
import calls { Seen }
import random { Rng }
import server/scenarios { TestClient }
import ../share/game_terms { Reason }
import ./account { signed_in }
import ./board { Board }
import ./doubts { ClaimId }
import ./feat_cards { TryState }
import ./feats { FeatId, Turn }
import ./helpers/moves { admitted, march, move_roster, rename_to, skip_days }
import ./helpers/readings { code_of, user_id }
import ./helpers/setups { Kellys, beat_mom, kellys }
import ./main { play }
import ./paper { Move, Paper, PaperGame, PaperSeat, PaperTry, Stage, names, numbered_name }
import ./referee { ClaimMove }
import ./answers
import ./days
import ./families
import ./games
import ./history
import ./household

// A client and an id for each of the model's people, and their family's code.
data People { clients: List<TestClient>, ids: List<Text>, code: Text }

// ## Making moves

fn random_move(paper: Paper, edit rng: Rng) -> Move {
  if paper.game.winner_on_hold() is some(winner) and rng.chance(0.3) {
    return if rng.chance(0.5) { :end } else { :remove(winner) }
  }

  if rng.chance(0.03) { return :rename(rng.below(100)) }
  if rng.chance(0.06) {
    return :move_roster(paper.today - 2 + rng.below(5), random_shift(edit rng))
  }

  is_away = paper.game.setter() is some(setter) and paper.marked.has((setter, paper.today))
  if rng.chance(if is_away { 0.25 } else { 0.02 }) { return :save_turn }

  is_over = paper.game.headline() is not (:playing | :last_stand(_))
  if rng.chance(if is_over { 0.5 } else { 0.12 }) { return random_family_move(paper, edit rng) }

  (feat, player) = random_try(paper.game, edit rng, stage => stage is :claimed | :doubted(_))
  match rng.below(20) {
    0..=3 => :mark(
      paper.today - 1 + rng.below(4),
      if rng.chance(0.8) { random_reason(edit rng) } else { none },
    )
    4..=6 => :set_feat
    7 => :pass
    8 => :call_off(if rng.chance(0.5) { feat } else { paper.game.feats.size })
    9..=15 => {
      // Some are better than others, or most games would end with everyone out.
      (open, trier) = random_try(paper.game, edit rng, stage => stage is :in_line | :trying(_))
      :report(open, rng.chance(if trier % 2 == 0 { 0.95 } else { 0.5 }))
    }
    16 | 17 => :doubt(feat, player)
    else => {
      (in_doubt, claimant) = random_try(paper.game, edit rng, stage => stage is :doubted(_))
      match rng.below(4) {
        0 => :take_back(in_doubt, claimant)
        1 => :own_up(if rng.chance(0.5) { in_doubt } else { feat })
        else => :settle(in_doubt, claimant, rng.chance(0.5))
      }
    }
  }
}

fn random_reason(edit rng: Rng) -> Reason {
  if rng.chance(0.7) { :work } else if rng.chance(0.5) { :exam } else { :other }
}

// Most are short, so that days land on each other and on deadlines.
fn random_shift(edit rng: Rng) -> Int {
  days = 1 + rng.below(if rng.chance(0.9) { 3 } else { 28 })
  if rng.chance(0.5) { days } else { -days }
}

// The feat and the player of a try, which is usually a live one at a stage that `suits` the move.
fn random_try(game: PaperGame, edit rng: Rng, suits: fn(Stage) -> Bool) -> (Int, Int) {
  suited = game.tries.filter(it => suits(it.stage) and game.is_live(it.player))
  chosen = if suited.is_empty() or rng.chance(0.2) {
    rng.choice(game.tries)
  } else {
    rng.choice(suited)
  }

  (chosen?.feat else 1, chosen?.player else 0)
}

// The last member stays, since nobody could join the family after that.
fn random_family_move(paper: Paper, edit rng: Rng) -> Move {
  someone = rng.below(names.size)
  match rng.below(20) {
    0 if paper.members.size > 1 => :leave
    1 => :remove(someone)
    2 if rng.chance(0.3) => :end
    3..=4 => :set_role(someone, rng.chance(0.6))
    5..=7 => :deal_in(someone)
    8..=13 => :let_back_in(someone)
    else => :start(rng.sample(everyone(), 1 + rng.below(4)))
  }
}

fn everyone() -> List<Int> { List.filled_by(names.size, person => person) }

// Most moves are made by someone who may, or else little would happen.
fn random_mover(paper: Paper, move: Move, edit rng: Rng) -> Int {
  anyone = rng.below(names.size)
  allowed = everyone().filter(person => paper.allows(person, move))
  if rng.chance(0.7) { rng.choice(allowed) else anyone } else { anyone }
}

fn People.send(self, game: Int, person: Int, move: Move) {
  client = @clients[person]
  match move {
    :mark(day, reason) => client.send(Server.days.mark_day(march(day), reason))
    :move_roster(first, shift) => _ = move_roster(client, first, shift)
    :set_feat => client.send(Server.feats.set(game, "Juggle", ""))
    :pass => client.send(Server.feats.pass(turn_seen(client, game)))
    :save_turn => client.send(Server.feats.save_turn(turn_seen(client, game)))
    :call_off(number) => client.send(Server.feats.call_off(FeatId { game, number }))
    :report(number, did_match) =>
      client.send(Server.answers.report(FeatId { game, number }, did_match, ""))
    :doubt(feat, player) => client.send(Server.doubts.raise(@claim_id(game, feat, player), ""))
    :take_back(feat, player) => client.send(Server.doubts.take_back(@claim_id(game, feat, player)))
    :settle(feat, player, stands) =>
      client.send(Server.doubts.settle(@claim_id(game, feat, player), stands))
    :own_up(number) => client.send(Server.doubts.own_up(FeatId { game, number }))
    :start(players) => client.send(Server.games.start(players.map(player => copy @ids[player])))
    :end => client.send(Server.games.end(game))
    :deal_in(player) => client.send(Server.games.deal_in(game, @ids[player]))
    :leave => client.send(Server.household.leave())
    :remove(member) => client.send(Server.household.remove(@ids[member]))
    :let_back_in(leaver) => {
      @clients[leaver].send(Server.families.ask_to_join(@code))
      client.send(Server.household.let_in(@ids[leaver]))
    }
    :set_role(member, is_parent) => client.send(
      Server.household.set_role(@ids[member], if is_parent { :parent } else { :player })
    )
    :rename(number) => rename_to(client, numbered_name(person, number))
  }
}

fn turn_seen(client: TestClient, game: Int) -> Seen<Turn> {
  shown = client.send(Server.board.latest())?.turn?.turn
  Seen.of(shown else Turn { game, number: 0, player_id: "" })
}

fn People.claim_id(self, game: Int, number: Int, player: Int) -> ClaimId {
  ClaimId { feat: FeatId { game, number }, player_id: @ids[player] }
}

// A refusal has to be one that a route meant, and not a broken rule or a panic.
fn People.is_accepted(self, game: Int, person: Int, move: Move) -> Bool {
  @send(game, person, move) catch refusal {
    expect refusal.kind is :forbidden | :invalid | :not_found
    return false
  }

  true
}

// ## Comparing boards

fn as_shown(game: PaperGame, attempt: PaperTry) -> Text {
  match attempt.stage {
    :in_line | :trying(_) | :doubted(_) if not game.is_live(attempt.player) => "dropped"
    :in_line => "in line"
    :trying(days_left) => "{days_left} days left"
    :claimed | :upheld => "matched"
    :doubted(_) => "in doubt"
    :missed => "missed"
    :ran_out => "ran out"
  }
}

fn in_words(state: TryState) -> Text {
  match state {
    :trying(left) => "{left.free_days_left} days left"
    :in_line => "in line"
    :matched => "matched"
    :in_doubt => "in doubt"
    :missed => "missed"
    :ran_out(_) => "ran out"
    :dropped => "dropped"
  }
}

fn check_score(game: PaperGame, written: [Text], shown: Board) {
  expect shown.headline == game.headline(written: written)
  expect shown.turn?.name == game.setter().map(player => written[player])
  expect shown.players.map(it => (it.name, it.strikes, it.standing is :playing))
    == game.seats.map(it => (written[it.player], it.strikes, game.still_in().has(it.player)))
  expect shown.players.map(it => it.saved_turns) == game.seats.map(it => it.saved_turns)

  tries = shown.feats.reversed().flat_map(feat => {
    feat.tries.map(it => (feat.id.number, it.name, in_words(it.state)))
  })

  expect tries == game.tries.map(it => (it.feat, written[it.player], as_shown(game, it)))
}

// The board offers the viewer just the moves that they may make.
fn check_offers(paper: Paper, viewer: Int, shown: Board) {
  expect (shown.turn?.is_mine == true) == (paper.game.setter() == viewer)
  expect (shown.turn?.may_set == true) == paper.allows(viewer, :set_feat)
  expect (shown.turn?.may_pass == true) == paper.allows(viewer, :pass)
  expect (shown.turn is some(card) and card.save_refusal is none)
    == paper.allows(viewer, :save_turn)
  expect (shown.may_manage and shown.end_refusal is none)
    == (paper.allows(viewer, :end) and paper.game.headline() is :playing | :last_stand(_))
  for card in shown.feats {
    feat = card.id.number
    expect card.may_call_off == paper.allows(viewer, :call_off(feat))
    for attempt in card.tries {
      player = paper.written_names.find(attempt.name) else panic("that's nobody's name")
      expect attempt.may_report == (player == viewer and paper.allows(viewer, :report(feat, true)))
      expect (attempt.doubt?.needs_another_parent == true)
        == (attempt.state is :in_doubt
          and paper.parents.has(player)
          and not paper.has_been_only_parent(player, feat))
      expect attempt.moves == ClaimMove.all.filter(move => match move {
        :doubt => paper.allows(viewer, :doubt(feat, player))
        :take_back_doubt => paper.allows(viewer, :take_back(feat, player))
        :settle => paper.allows(viewer, :settle(feat, player, true))
        :own_up => player == viewer and paper.allows(viewer, :own_up(feat))
      })
    }
  }
}

fn People.check_against(self, paper: Paper, viewer: Int) {
  shown = @clients[viewer].send(Server.board.latest())
  expect (shown is not none) == paper.members.has(viewer)
  latest = shown else return
  expect latest.number == paper.earlier_games.size + 1
  check_score(paper.game, paper.written_names, latest)
  check_offers(paper, viewer, latest)
}

fn People.check_days(self, paper: Paper, person: Int) {
  shown = @clients[person].send(Server.days.mine()).marked
  written = paper.marked.keys().filter(key => key.0 == person).sorted()
  expect shown.map(it => (it.date, some(it.reason)))
    == written.map(key => (march(key.1), paper.marked.get(key)))
}

// Nothing that has happened since may have changed a game that's over.
fn People.check_history(self, paper: Paper) {
  member = @clients[everyone().first_where(it => paper.members.has(it)) else panic("one stays")]
  games = paper.earlier_games + [paper.game]
  for i, game in games {
    check_score(game, paper.written_names, member.send(Server.board.numbered(i + 1)))
  }

  champions = member.send(Server.history.all()).champions
  for name in paper.written_names {
    expect (champions.first_where(it => it.name == name)?.wins else 0)
      == games.count(game => game.headline(written: paper.written_names) == :won(name))
  }
}

// ## Playing

fn gather_family() -> People {
  Kellys { mom, dad, kit } = kellys()
  clients: List<TestClient> = [copy mom, dad, kit, admitted(mom, "Ava"), admitted(mom, "Gran")]
  People { ids: clients.map(user_id), clients, code: code_of(mom) }
}

// On a busy day, feats are set faster than they're answered.
fn People.play_a_day(self, edit paper: Paper, edit rng: Rng, is_busy: Bool) {
  for _ in 0..12 {
    move: Move = if is_busy and rng.chance(0.3) { :set_feat } else { random_move(paper, edit rng) }
    person = random_mover(paper, move, edit rng)
    is_allowed = paper.allows(person, move)
    is_accepted = @is_accepted(paper.earlier_games.size + 1, person, move)

    // A failure then says who tried what.
    expect (person, move, is_accepted) == (person, move, is_allowed)
    if is_allowed {
      paper.make(person, move)
      @check_against(paper, rng.below(names.size))
    }

    if move is :move_roster(_, _) and paper.members.has(person) { @check_days(paper, person) }
  }

  skip_days(1)
  paper.midnight()
  @check_against(paper, rng.below(names.size))
}

// Games in which nobody went out or won would have tested little. So would busy ones in which no
// feat ran out after waiting in line, or no saved turn was spent.
fn has_been_eventful(paper: Paper, is_busy: Bool) -> Bool {
  games = paper.earlier_games
  games.any(game => game.seats.any(seat => seat.strikes == 5))
    and if is_busy {
      games.any(game => game.feats.any(feat => feat.is_out_of_turn)) and games.any(game => {
        game.tries.any(
          it => it.stage is :ran_out and it.started_on != game.feats[it.feat - 1].set_on
        )
      })
    } else {
      games.any(game => game.headline() is :won(_))
    }
}

test "the server keeps the same score as a family would on paper" with scenarios {
  set_time_limit(3m)
  seed = each(0..24)
  is_busy = seed >= 16
  play(() => {
    var people = gather_family()
    people.clients[0].send(Server.games.start(people.ids[..3]))
    seats = List.filled_by(3, player => PaperSeat { player })
    var paper = Paper { game: PaperGame { seats } }, rng = random.new(seed)
    for month in 1..=12 {
      people.clients = names.map(name => signed_in(name))  // A session lasts for 30 days.
      for _ in 0..28 { people.play_a_day(edit paper, edit rng, is_busy) }
      people.check_history(paper)
      if month >= 2 and has_been_eventful(paper, is_busy) { break }
    }

    expect has_been_eventful(paper, is_busy)
  })
}

// ## Bending the game
// The model could share a mistake with the server, so these don't ask it what's allowed.

// Any move at all by someone who would like to undo the win, apart from ruling a claim a miss.
fn random_ploy(winner: Int, edit rng: Rng) -> Move {
  (feat, someone) = (1 + rng.below(10), rng.below(names.size))
  claim_number = 1 + 2 * rng.below(5)
  ploys: List<Move> = [
    :mark(1 + rng.below(9), if rng.chance(0.5) { :work } else { none }),
    :move_roster(1 + rng.below(9), random_shift(edit rng)),
    :set_feat,
    :pass,
    :save_turn,
    :call_off(feat),
    :report(feat, true),
    :doubt(claim_number, winner),
    :take_back(claim_number, winner),
    :settle(claim_number, winner, true),
    :own_up(feat),
    :start(everyone()),
    :end,
    :deal_in(someone),
    :leave,
    :remove(winner),
    :remove(someone),
    :let_back_in(someone),
    :set_role(someone, rng.chance(0.5)),
  ]

  rng.choice(ploys) else panic("there are some")
}

test "whatever the others do, a winner keeps the win unless a claim is ruled a miss"
    with scenarios {
  set_time_limit(2m)
  (winner, seed) = (each(1, 2), each(0..4))
  play(() => {
    people = gather_family()
    beat_mom(people.clients[0], people.clients[winner])
    people.send(1, 0, :doubt(1, winner))
    var rng = random.new(seed)
    for step in 1..=100 {
      person = (winner + 1 + rng.below(names.size - 1)) % names.size
      _ = people.is_accepted(1, person, random_ploy(winner, edit rng))
      if step % 20 == 0 { skip_days(2) }

      member =
        people.clients.first_where(it => it.send(Server.board.latest()) is not none) else break
      headline = member.send(Server.board.numbered(1)).headline
      expect headline == :won(names[winner]) or headline == :last_stand(names[winner])
    }
  })
}
