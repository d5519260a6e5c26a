// The rules about answers. `State.rules` applies them to every change.
import ../game { Answer }
import ../state { State }
import ./unsealing { round_in, scoresheet_of, unsealed }

type Key = (Text, Int, Int, Text)

pub fn only_own_reports(before: State, after: State, user_id: Str) -> Bool {
  after.answers.all_changes(
    before.answers,
    (key, old_row, _) => old_row is not none or key.3 == user_id,
  )
}

pub fn reports_are_in_time(before: State, after: State, now: Moment) -> Bool {
  after.answers.all_changes(before.answers, (key, old_row, _) => {
    old_row is not none or is_due(before, key, now)
  })
}

// Whether this player was asked to answer this feat, and their deadline hasn't passed.
fn is_due(db: State, key: Key, now: Moment) -> Bool {
  (family_id, game_number, feat_number, player_id) = key
  feat_key: (Text, Int, Int) = (family_id, game_number, feat_number)
  home = db.families.get(family_id) else return false
  round = round_in(db, feat_key, db.feats.get(feat_key) else return false)
  sheet = scoresheet_of(db, family_id, game_number, now) else return false
  player = sheet.player(player_id) else return false
  round.feat.challenged.has(player_id)
    and home.today(now) <= player.calendar.deadline(player.start_of(round))
}

// The day of a strike decides which five count. A ruling is final, so one that's there is new.
pub fn answers_date_from_today(before: State, after: State, now: Moment) -> Bool {
  after.answers.all_changes(before.answers, (key, old_row, new_row) => {
    answer = unsealed(new_row else return true)
    today = before.families.get(key.0)?.today(now) else return false
    (old_row is not none or answer.reported_on == today)
      and (answer.ruling is not some(ruling) or ruling.made_on == today)
  })
}

// All that can be added to a report is a doubt or a ruling, and only while its claim is undecided.
pub fn reports_are_final(before: State, after: State) -> Bool {
  after.answers.all_changes(before.answers, (_, old_row, new_row) => {
    was = unsealed(old_row else return true)
    answer = unsealed(new_row else return false)
    was.did_match
      and was.ruling is none
      and answer == Answer { ..was, doubt: answer.doubt, ruling: answer.ruling }
  })
}

// Otherwise a late report or ruling could change which five strikes put someone out.
pub fn only_live_tries_change(before: State, after: State, now: Moment) -> Bool {
  after.answers.all_changes(before.answers, ((family_id, game_number, number, player_id), _, _) => {
    sheet = scoresheet_of(before, family_id, game_number, now) else return false
    feat = unsealed(before.feats.get((family_id, game_number, number)) else return false)
    feat.called_off_by is none and sheet.player(player_id) is some(player) and sheet.is_in(player)
  })
}

pub fn relatives_raise_doubts(before: State, after: State, user_id: Str) -> Bool {
  after.answers.all_changes(before.answers, ((family_id, _, _, player_id), old_row, new_row) => {
    answer = unsealed(new_row else return true)
    was = unsealed(old_row else return answer.doubt is none)
    match (was.doubt, answer.doubt) {
      (none, some(raised)) => raised.raised_by == user_id
        and user_id != player_id
        and before.is_member(user_id, family_id)
      (some(taken_back), none) => taken_back.raised_by == user_id
      else => answer.doubt == was.doubt
    }
  })
}

// A player may also rule against themselves, by owning up.
pub fn parents_settle(before: State, after: State, user_id: Str) -> Bool {
  after.answers.all_changes(before.answers, (key, old_row, new_row) => {
    (family_id, game_number, number, player_id) = key
    answer = unsealed(new_row else return true)
    ruling = answer.ruling else return true
    feat = unsealed(before.feats.get((family_id, game_number, number)) else return false)
    is_own = player_id == user_id
    is_in_doubt = old_row is some(stored) and unsealed(stored).doubt is not none
    may_settle = is_in_doubt
      and before.is_parent(user_id, family_id)
      and not (is_own and before.has_other_parent_since(user_id, family_id, feat.set_on))
    ruling.made_by == user_id and (may_settle or (is_own and not ruling.stands))
  })
}
