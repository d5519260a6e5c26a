// Plays random games on the real server, beside the model in paper.tests. The server has to allow
// just the moves that the model does, and show the same board.
import calls { Seen }
import random { Rng }
import server/scenarios { TestClient }
import ./answers { skip_days }
import ./board { Board }
import ./days { march }
import ./doubts { ClaimId }
import ./feat_cards { TryState }
import ./feats { FeatId, Turn }
import ./games { Kellys, board_for, kellys }
import ./household { admitted, user_id }
import ./main { play }
import ./paper { Move, Paper, PaperGame, PaperSeat, PaperTry, names }
import ./referee { ClaimMove }

// A client and an id for each of the model's people.
data People { clients: List<TestClient>, ids: List<Text> }

// ## Making moves

fn random_move(paper: Paper, edit rng: Rng) -> Move {
  tries = paper.game.tries
  recent = tries.get(tries.size - 1 - rng.below(9))
  (feat, player) = (recent?.feat else 1, recent?.player else 0)
  match rng.below(20) {
    0..=3 => :mark(paper.today - 1 + rng.below(4), rng.chance(0.8))
    4..=6 => :set_feat
    7 => :pass
    8 => :call_off(if rng.chance(0.5) { feat } else { paper.game.feats.size })
    9..=13 => :report(feat, rng.chance(0.8))
    14..=16 => :doubt(feat, player)
    17 => :take_back(feat, player)
    18 => :settle(feat, player, rng.chance(0.5))
    else => :own_up(feat)
  }
}

// Most moves are made by someone who may, or else little would happen.
fn random_mover(paper: Paper, move: Move, edit rng: Rng) -> Int {
  anyone = rng.below(names.size)
  allowed = List.filled_by(names.size, person => person).filter(it => paper.allows(it, move))
  if rng.chance(0.6) { rng.choice(allowed) else anyone } else { anyone }
}

fn People.send(self, person: Int, move: Move) {
  (client, game) = (@clients[person], 1)
  match move {
    :mark(day, is_busy) =>
      client.send(Server.days.mark_day(march(day), if is_busy { :work } else { none }))
    :set_feat => client.send(Server.feats.set(game, "Juggle", ""))
    :pass => {
      turn = board_for(client).turn?.turn else Turn { game, number: 0, player_id: "" }
      client.send(Server.feats.pass(Seen.of(turn)))
    }
    :call_off(number) => client.send(Server.feats.call_off(FeatId { game, number }))
    :report(number, did_match) =>
      client.send(Server.answers.report(FeatId { game, number }, did_match, ""))
    :doubt(feat, player) => client.send(Server.doubts.raise(@claim_id(game, feat, player), ""))
    :take_back(feat, player) => client.send(Server.doubts.take_back(@claim_id(game, feat, player)))
    :settle(feat, player, stands) =>
      client.send(Server.doubts.settle(@claim_id(game, feat, player), stands))
    :own_up(number) => client.send(Server.doubts.own_up(FeatId { game, number }))
  }
}

fn People.claim_id(self, game: Int, number: Int, player: Int) -> ClaimId {
  ClaimId { feat: FeatId { game, number }, player_id: @ids[player] }
}

// A refusal has to be one that a route meant, and not a broken rule or a panic.
fn People.is_accepted(self, person: Int, move: Move) -> Bool {
  @send(person, move) catch refusal {
    expect refusal.kind is :forbidden | :invalid | :not_found
    return false
  }

  true
}

// ## Comparing boards

fn as_shown(game: PaperGame, attempt: PaperTry) -> Text {
  match attempt.stage {
    :trying(_) | :doubted(_) if not game.is_live(attempt.player) => "dropped"
    :trying(days_left) => "{days_left} days left"
    :claimed | :upheld => "matched"
    :doubted(_) => "in doubt"
    :missed => "missed"
    :ran_out => "ran out"
  }
}

fn in_words(state: TryState) -> Text {
  match state {
    :trying(left) => "{left.free_days_left} days left"
    :matched => "matched"
    :in_doubt => "in doubt"
    :missed => "missed"
    :ran_out(_) => "ran out"
    :dropped => "dropped"
  }
}

fn check_score(game: PaperGame, shown: Board) {
  expect shown.headline == game.headline()
  expect shown.turn?.name == game.setter().map(player => names[player])
  expect shown.players.map(it => (it.name, it.strikes, it.standing is :playing))
    == game.seats.map(it => (names[it.player], it.strikes, game.still_in().has(it.player)))

  tries = shown.feats.reversed().flat_map(feat => {
    feat.tries.map(it => (feat.id.number, it.name, in_words(it.state)))
  })

  expect tries == game.tries.map(it => (it.feat, names[it.player], as_shown(game, it)))
}

// The board offers the viewer just the moves that they may make.
fn check_offers(paper: Paper, viewer: Int, shown: Board) {
  expect (shown.turn?.is_mine == true) == paper.allows(viewer, :set_feat)
  expect (shown.turn?.may_pass == true) == paper.allows(viewer, :pass)
  for card in shown.feats {
    feat = card.id.number
    expect card.may_call_off == paper.allows(viewer, :call_off(feat))
    for attempt in card.tries {
      player = names.find(attempt.name) else panic("that's nobody's name")
      expect attempt.may_report == (player == viewer and paper.allows(viewer, :report(feat, true)))
      expect attempt.moves == ClaimMove.all.filter(move => match move {
        :doubt => paper.allows(viewer, :doubt(feat, player))
        :take_back_doubt => paper.allows(viewer, :take_back(feat, player))
        :settle => paper.allows(viewer, :settle(feat, player, true))
        :own_up => player == viewer and paper.allows(viewer, :own_up(feat))
      })
    }
  }
}

fn People.check_against(self, paper: Paper, viewer: Int) {
  shown = board_for(@clients[viewer])
  check_score(paper.game, shown)
  check_offers(paper, viewer, shown)
}

test "the server keeps the same score as a family would on paper" with scenarios {
  set_time_limit(3m)
  seed = each(0..12)
  play(() => {
    Kellys { mom, dad, kit } = kellys()
    ava = admitted(mom, "Ava")
    clients: List<TestClient> = [copy mom, dad, kit, ava]
    people = People { ids: clients.map(user_id), clients }
    mom.send(Server.games.start(people.ids))

    seats = List.filled_by(names.size, player => PaperSeat { player })
    var paper = Paper { game: PaperGame { seats } }, rng = random.new(seed)
    for _day in 0..28 {
      for _move in 0..12 {
        move = random_move(paper, edit rng)
        person = random_mover(paper, move, edit rng)
        is_allowed = paper.allows(person, move)
        expect (person, move, people.is_accepted(person, move)) == (person, move, is_allowed)
        if is_allowed {
          paper.make(person, move)
          people.check_against(paper, rng.below(names.size))
        }
      }

      skip_days(1)
      paper.midnight()
      people.check_against(paper, rng.below(names.size))
    }

    // A game in which nobody went out would have tested little.
    expect paper.game.seats.any(seat => seat.strikes == 5)
  })
}
