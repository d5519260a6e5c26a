// A feat, and each player's try at it, as the page shows them to one member of the family.
import time { Date }
import ./access { Viewer }
import ./calendar { date_of }
import ./countdown { Countdown }
import ./feats { FeatId }
import ./game { Ruling }
import ./referee { ClaimMove }
import ./scoresheet { Player, Round, Scoresheet, Tally }
import ./state { State }

// A try is `dropped` if the player went out, or the game ended, before it was decided.
pub type TryState =
  | trying(Countdown)
  | in_line
  | matched
  | in_doubt
  | missed
  | ran_out(deadline: Date)
  | dropped

// `needs_another_parent` says that the claim is a parent's, who may not settle it themselves.
pub data DoubtShown { raised_by: Text, reason: Text, needs_another_parent: Bool }

pub type Verdict = upheld(by: Text) | overruled(by: Text) | owned_up

// `may_report` and `moves` say what the viewer may do about this try.
pub data TryCard {
  key player_id: Text,
  name: Text,
  state: TryState,
  note: Text,
  doubt: DoubtShown?,
  verdict: Verdict?,
  may_report: Bool,
  moves: List<ClaimMove>,
}

pub data FeatCard {
  id: FeatId,
  title: Text,
  details: Text,
  setter: Text,
  set_on: Date,
  called_off_by: Text?,
  may_call_off: Bool,
  tries: List<TryCard>,
}

pub fn feat_card(db: State, viewer: Viewer, game: Int, tallies: [Tally], round: Round) -> FeatCard {
  // Scoring reads every feat, so doing it for each card would take the square of the game's length.
  claim never uses Scoresheet.strikes
  claim never uses Scoresheet.costly_feats

  FeatCard {
    id: FeatId { game, number: round.number },
    title: round.feat.title,
    details: round.feat.details,
    setter: access.name_of(db, viewer, round.feat.setter_id),
    set_on: date_of(round.feat.set_on),
    called_off_by: round.feat.called_off_by.map(id => access.name_of(db, viewer, id)),
    may_call_off: referee.call_off_refusal(viewer, tallies, round) is none,
    tries: tallies.filter_map(tally => {
      if round.outcome(tally.player) is :not_asked { return none }
      try_card(db, viewer, tally, round)
    }),
  }
}

fn try_card(db: State, viewer: Viewer, tally: Tally, round: Round) -> TryCard {
  player = tally.player
  answer = round.answers.get(player.id)
  state = try_state(tally, round)
  TryCard {
    player_id: player.id,
    name: access.name_of(db, viewer, player.id),
    state,
    note: answer?.note else "",
    doubt: answer?.doubt.map(doubt => DoubtShown {
      raised_by: access.name_of(db, viewer, doubt.raised_by),
      reason: doubt.reason,
      needs_another_parent: state is :in_doubt
        and referee.needs_another_parent(db, viewer, player.id, round),
    }),
    verdict: answer?.ruling.map(ruling => verdict_of(db, viewer, player, ruling)),
    may_report: player.id == viewer.id and referee.report_refusal(tally, round) is none,
    moves: ClaimMove.all.filter(move => {
      answer is some(given) and referee.claim_refusal(db, viewer, tally, round, given, move) is none
    }),
  }
}

fn verdict_of(db: State, viewer: Viewer, player: Player, ruling: Ruling) -> Verdict {
  if ruling.stands { return :upheld(access.name_of(db, viewer, ruling.made_by)) }
  if ruling.made_by == player.id {
    :owned_up
  } else {
    :overruled(access.name_of(db, viewer, ruling.made_by))
  }
}

fn try_state(tally: Tally, round: Round) -> TryState {
  player = tally.player
  match round.outcome(player) {
    :matched => :matched
    :in_doubt if tally.is_live => :in_doubt
    :open(none) if tally.is_live => :in_line
    :open(_) if tally.is_live => {
      :trying(Countdown(player.calendar, player.start_of(round), player.as_of))
    }
    :struck(day) if tally.costly_feats.has(round.number) => {
      if round.answers.has(player.id) { :missed } else { :ran_out(date_of(day - 1)) }
    }
    else => :dropped
  }
}
