// The rules about feats. `State.rules` applies them to every change.
import ../game { Feat }
import ../scoresheet { Scoresheet }
import ../state { State }
import ./unsealing { round_in, scoresheet_of, unsealed }

// ## Setting a feat
// turn_rules.stet says who may set one, and what that costs them.

// An earlier date would take free days from everyone.
pub fn feats_date_from_today(before: State, after: State, now: Moment) -> Bool {
  after.feats.all_changes(before.feats, (key, old_row, new_row) => {
    old_row is not none
      or (new_row is some(stored)
        and before.families.get(key.0)?.today(now) == unsealed(stored).set_on)
  })
}

// One that didn't would make a fourth feat run.
pub fn feats_join_the_line(before: State, after: State) -> Bool {
  after.feats.all_changes(before.feats, (_, old_row, new_row) => {
    old_row is not none or (new_row is some(stored) and unsealed(stored).joins_line)
  })
}

pub fn feats_ask_the_others(before: State, after: State, now: Moment) -> Bool {
  after.feats.all_changes(before.feats, ((family_id, game_number, _), old_row, new_row) => {
    if old_row is not none { return true }
    feat = unsealed(new_row else return true)
    sheet = scoresheet_of(before, family_id, game_number, now) else return false
    feat.called_off_by is none
      and feat.called_off_on is none
      and are_the_others(sheet, feat.setter_id, feat.challenged)
  })
}

pub fn are_the_others(sheet: Scoresheet, setter_id: Str, ids: [Text]) -> Bool {
  not ids.has(setter_id)
    and sheet.players.all(
      player => not sheet.is_in(player) or player.id == setter_id or ids.has(player.id)
    )
    and ids.all(id => sheet.players.any(player => player.id == id and sheet.is_in(player)))
}

// ## Calling one off

// All that can happen to a feat is that it's called off, once. An earlier date would start the next
// in line too soon, and a later one could undo its strike.
pub fn feats_stay(before: State, after: State, user_id: Str, now: Moment) -> Bool {
  after.feats.all_changes(before.feats, (key, old_row, new_row) => {
    was = unsealed(old_row else return true)
    today = before.families.get(key.0)?.today(now) else return false
    was.called_off_by is none
      and new_row is some(stored)
      and unsealed(stored) == Feat { ..was, called_off_by: user_id, called_off_on: today }
      and (was.setter_id == user_id or before.is_parent(user_id, key.0))
  })
}

// Calling off a feat wipes its strikes, whether they came from a miss, a ruling or silence.
pub fn strikes_outlast_call_offs(before: State, after: State, now: Moment) -> Bool {
  after.feats.all_changes(before.feats, ((family_id, game_number, number), old_row, _) => {
    if old_row is none { return true }
    sheet = scoresheet_of(before, family_id, game_number, now) else return false
    sheet.players.all(player => not sheet.costly_feats(player).has(number))
  })
}

// Calling off a feat wipes its doubts too. One about a player who is out no longer counts.
pub fn own_doubts_outlast_call_offs(
  before: State,
  after: State,
  user_id: Str,
  now: Moment,
) -> Bool {
  after.feats.all_changes(before.feats, (key, old_row, _) => {
    round = round_in(before, key, old_row else return true)
    if not round.answers.has(user_id) { return true }
    sheet = scoresheet_of(before, key.0, key.1, now) else return false
    sheet.players.all(player => {
      player.id != user_id or round.outcome(player) is not :in_doubt or not sheet.is_in(player)
    })
  })
}
