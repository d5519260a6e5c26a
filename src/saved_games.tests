// Plays random games on the real server, beside a model that keeps score as a family would on
// paper: it crosses off a day each midnight, and adds each strike as it happens. The server works
// all of that out afresh from what was reported, so the two share no code.
import random { Rng }
import server/scenarios { TestClient }
import ./answers { skip_days }
import ./days { march }
import ./doubts { claim_by }
import ./feats { feat_number }
import ./games { Kellys, board_for, kellys_playing }
import ./main { play }

type Stage = trying(days_left: Int) | claimed | finished
data PaperTry { feat: Int, player: Int, set_on: Int, stage: Stage }

// Players are numbered from 0, and days are those of March.
data Paper {
  today: Int = 1,
  marked: Set<(Int, Int)> = Set(),
  strikes: List<Int> = [0, 0, 0],
  tries: List<PaperTry> = [],
  feats: Int = 0,
  last_setter: Int = 2,
}

fn Paper.is_in(self, player: Int) -> Bool { @strikes[player] < 5 }

fn Paper.strike(edit self, player: Int) {
  if @is_in(player) { @strikes[player] += 1 }
}

fn Paper.setter(self) -> Int? {
  in_turn = [1, 2, 3].map(step => (@last_setter + step) % 3).filter(player => @is_in(player))
  if in_turn.size >= 2 { in_turn[0] } else { none }
}

fn Paper.midnight(edit self) {
  for i in 0..@tries.size {
    PaperTry { player, set_on, stage, .. } = copy @tries[i]
    :trying(days_left) = stage else continue
    if set_on == @today or @marked.has((player, @today)) { continue }
    @tries[i].stage = if days_left > 1 { :trying(days_left - 1) } else { :finished }
    if days_left == 1 { @strike(player) }
  }

  @today += 1
}

fn Paper.mark(edit self, people: [TestClient], edit rng: Rng) {
  (player, day, is_busy) = (rng.below(3), @today - 1 + rng.below(4), rng.chance(0.8))
  marking = Server.days.mark_day(march(day), if is_busy { :work } else { none })
  expect (people[player].send(marking) fails _) == (day < @today)
  if day < @today { return }
  if is_busy { @marked.add((player, day)) } else { _ = @marked.swap_remove((player, day)) }
}

fn Paper.set_feat(edit self, people: [TestClient], setter: Int) {
  expect (people[setter].send(Server.feats.set(1, "Juggle", "")) fails _) == (@setter() != setter)
  if @setter() != setter { return }
  @feats += 1
  @last_setter = setter
  for player in 0..3 {
    if player == setter or not @is_in(player) { continue }
    @tries.push(PaperTry { feat: @feats, player, set_on: @today, stage: :trying(3) })
  }
}

fn Paper.report(edit self, people: [TestClient], i: Int, did_match: Bool) {
  PaperTry { feat, player, stage, .. } = copy @tries[i]
  is_open = stage is :trying(_) and @is_in(player)
  expect (people[player].send(Server.answers.report(feat_number(feat), did_match, "")) fails _)
    != is_open
  if not is_open { return }
  @tries[i].stage = if did_match { :claimed } else { :finished }
  if not did_match { @strike(player) }
}

// Mom doubts and settles, or Dad does if the claim is hers.
fn Paper.dispute(edit self, people: [TestClient], i: Int, stands: Bool) {
  PaperTry { feat, player, stage, .. } = copy @tries[i]
  (parent, id) = (people[if player == 0 { 1 } else { 0 }], claim_by(people[player], feat))
  is_open = stage is :claimed and @is_in(player)
  expect (parent.send(Server.doubts.raise(id, "")) fails _) != is_open
  if not is_open { return }
  parent.send(Server.doubts.settle(id, stands))
  @tries[i].stage = :finished
  if not stands { @strike(player) }
}

fn Paper.make_a_move(edit self, people: [TestClient], edit rng: Rng) {
  recent_try = max(0, @tries.size - 1 - rng.below(8))
  match rng.below(8) {
    0..=2 => @mark(people, edit rng)
    3 => @set_feat(people, rng.below(3))
    4 => @set_feat(people, @setter() else 0)
    5 | 6 if @feats > 0 => @report(people, recent_try, rng.chance(0.8))
    7 if @feats > 0 => @dispute(people, recent_try, rng.chance(0.5))
    else => {}
  }
}

// The feat and the free days left, for each try that's still open, from the oldest.
fn Paper.open_tries(self) -> List<(Int, Int)> {
  @tries.filter_map(it => {
    if @is_in(it.player) and it.stage is :trying(left) { some((it.feat, left)) } else { none }
  })
}

fn Paper.check_against(self, member: TestClient) {
  shown = board_for(member)
  expect shown.players.map(player => player.strikes) == @strikes
  expect shown.turn?.name == @setter().map(player => shown.players[player].name)
  open_tries = shown.feats.reversed().flat_map(feat => {
    feat.tries.filter_map(it => {
      if it.state is :trying(left) { some((feat.id.number, left.free_days_left)) } else { none }
    })
  })

  expect open_tries == @open_tries()
}

test "the server keeps the same score as a family would on paper" with scenarios {
  set_time_limit(3m)
  seed = each(0..12)
  play(() => {
    Kellys { mom, dad, kit } = kellys_playing()
    people = [mom, dad, kit]
    var paper = Paper {}, rng = random.new(seed)
    for _day in 0..28 {
      for _move in 0..8 { paper.make_a_move(people, edit rng) }
      paper.check_against(people[2])
      skip_days(1)
      paper.midnight()
      paper.check_against(people[2])
    }

    // A game in which nobody went out would have tested little.
    expect paper.strikes.has(5)
  })
}
