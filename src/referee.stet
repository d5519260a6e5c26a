// Who may make which move in a game. Each function returns why the viewer may not, or none if they
// may. The mutations and the board both ask these, so the page offers just what the server allows.
import calls
import ../share/game_terms { max_saved_turns }
import ./access { Viewer }
import ./game { Answer }
import ./scoresheet { Round, Scoresheet, Tally }
import ./state { State }

pub fn enforce(refusal: Str?) {
  if refusal is some(reason) { fail calls.forbidden(reason) }
}

const no_turns_left = "There are no more turns in this game."

pub fn set_refusal(viewer: Viewer, sheet: Scoresheet) -> Str? {
  setter = sheet.next_setter() else return no_turns_left
  if setter.id == viewer.id or sheet.saved_turns(viewer.id) > 0 { return none }
  "It isn't your turn to set a feat."
}

// A parent may move on a turn that's being ignored. Doing that to someone who's away would let a
// marked day cost them a turn.
pub fn pass_refusal(viewer: Viewer, sheet: Scoresheet) -> Str? {
  setter = sheet.next_setter() else return no_turns_left
  if setter.id == viewer.id { return none }
  if not viewer.is_parent() { return "Only a parent can skip someone else's turn." }
  if setter.calendar.marks.has(viewer.today) { return "A turn waits for someone who's away." }
  none
}

// Anyone in the family may save the turn of a player who's away.
pub fn save_refusal(viewer: Viewer, sheet: Scoresheet) -> Str? {
  setter = sheet.next_setter() else return no_turns_left
  if not setter.calendar.marks.has(viewer.today) {
    return "A turn can only be saved on a day that its player has marked."
  }

  if sheet.game.saved_by(setter.id) >= max_saved_turns {
    return "Nobody can hold more than five saved turns, so the game waits."
  }

  none
}

// For a parent who would end the game. While only doubts stand between the last player in and the
// win, that would take it from them with no ruling.
pub fn end_refusal(viewer: Viewer, sheet: Scoresheet) -> Str? {
  :last_stand(last_id) = sheet.status() else return none
  if last_id == viewer.id or sheet.has_feat_to_answer(last_id) { return none }
  "The last player in may have won, so settle the doubts first."
}

// Taking the last player out of the family would end the game too.
pub fn drop_refusal(viewer: Viewer, sheet: Scoresheet, player_id: Str) -> Str? {
  if sheet.status() == :last_stand(player_id) { end_refusal(viewer, sheet) } else { none }
}

pub fn call_off_refusal(viewer: Viewer, tallies: [Tally], round: Round) -> Str? {
  claim if result is none { round.feat.called_off_by is none }
  claim if result is none {
    every tally in tallies {
      tally.player.id != viewer.id
        or not tally.is_live
        or round.outcome(tally.player) is not :in_doubt
    }
  }

  if round.feat.setter_id != viewer.id and not viewer.is_parent() {
    return "Only its setter or a parent can call off a feat."
  }

  if not tallies.any(tally => tally.is_live and round.outcome(tally.player) is :open(_)) {
    return "Nobody is still trying that feat."
  }

  if tallies.any(tally => tally.costly_feats.has(round.number)) {
    return "That feat has already given a strike, so it stands."
  }

  if tallies.any(tally => {
    tally.player.id == viewer.id and tally.is_live and round.outcome(tally.player) is :in_doubt
  }) {
    return "You can't call off a feat while your own claim on it is in doubt."
  }

  none
}

pub fn report_refusal(own: Tally, round: Round) -> Str? {
  if round.feat.called_off_by is not none { return "That feat was called off." }
  if round.answers.has(own.player.id) { return "You've already answered that feat." }
  if not own.is_live { return "You're out of this game." }
  match round.outcome(own.player) {
    :open(_) => none
    :not_asked => "That feat isn't one for you to answer."
    else => "Your three free days are up, so that was a strike."
  }
}

pub type ClaimMove = doubt | take_back_doubt | settle | own_up

// Whether this player is a parent who may not settle their own claim on this feat.
pub fn needs_another_parent(db: State, viewer: Viewer, player_id: Str, round: Round) -> Bool {
  db.is_parent(player_id, viewer.family_id)
    and db.has_other_parent_since(player_id, viewer.family_id, round.feat.set_on)
}

pub fn claim_refusal(
  db: State,
  viewer: Viewer,
  claimant: Tally,
  round: Round,
  answer: Answer,
  move: ClaimMove,
) -> Str? {
  claim if result is none {
    answer.did_match and answer.ruling is none and round.feat.called_off_by is none
  }

  claim if result is none and move is :settle {
    answer.doubt is not none
      and viewer.is_parent()
      and (claimant.player.id != viewer.id
        or not needs_another_parent(db, viewer, viewer.id, round))
  }

  if not answer.did_match { return "That was reported as a miss." }
  if answer.ruling is not none { return "That claim has already been settled." }
  if round.feat.called_off_by is not none { return "That feat was called off." }
  if not claimant.is_live { return "That claim no longer matters to the game." }

  is_own = claimant.player.id == viewer.id
  match move {
    :doubt if is_own => "You can't doubt your own claim."
    :doubt if answer.doubt is not none => "That claim is already in doubt."
    :take_back_doubt if answer.doubt?.raised_by != viewer.id => "That isn't your doubt."
    :settle if not viewer.is_parent() => "Only a parent can settle a doubt."
    :settle if answer.doubt is none => "That claim isn't in doubt."
    :settle if is_own and needs_another_parent(db, viewer, viewer.id, round) =>
      "Another parent has to settle a doubt about your claim."
    :own_up if not is_own => "That isn't your claim."
    else => none
  }
}
