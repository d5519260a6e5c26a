// The rules about answers. `State.rules` applies them to every change.
import ../game { Answer }
import ../state { State }
import ./unsealing { calendar_in, unsealed }

type Key = (Text, Int, Int, Text)

pub fn only_own_reports(before: State, after: State, user_id: Str) -> Bool {
  after.answers.all_changes(
    before.answers,
    (key, old_row, _) => old_row is not none or key.3 == user_id,
  )
}

pub fn reports_are_in_time(before: State, after: State, now: Moment) -> Bool {
  after.answers.all_changes(before.answers, (key, old_row, _) => {
    old_row is not none or is_due(before, key, now)
  })
}

// Whether this player was asked to answer this feat, and their deadline hasn't passed.
fn is_due(db: State, key: Key, now: Moment) -> Bool {
  (family_id, game_number, feat_number, player_id) = key
  home = db.families.get(family_id) else return false
  feat = unsealed(db.feats.get((family_id, game_number, feat_number)) else return false)
  days = calendar_in(db.calendars.get((family_id, player_id)))
  feat.challenged.has(player_id) and home.today(now) <= days.deadline(feat.set_on)
}

// The day of a strike decides which five count. A ruling is final, so one that's there is new.
pub fn answers_date_from_today(before: State, after: State, now: Moment) -> Bool {
  after.answers.all_changes(before.answers, (key, old_row, new_row) => {
    answer = unsealed(new_row else return true)
    today = before.families.get(key.0)?.today(now) else return false
    (old_row is not none or answer.reported_on == today)
      and (answer.ruling is not some(ruling) or ruling.made_on == today)
  })
}

// All that can be added to a report is a doubt or a ruling, and only while its claim is undecided.
pub fn reports_are_final(before: State, after: State) -> Bool {
  after.answers.all_changes(before.answers, (_, old_row, new_row) => {
    was = unsealed(old_row else return true)
    answer = unsealed(new_row else return false)
    was.did_match
      and was.ruling is none
      and answer == Answer { ..was, doubt: answer.doubt, ruling: answer.ruling }
  })
}

// A player may also rule against themselves, by owning up.
pub fn parents_settle(before: State, after: State, user_id: Str) -> Bool {
  after.answers.all_changes(before.answers, ((family_id, _, _, player_id), _, new_row) => {
    answer = unsealed(new_row else return true)
    ruling = answer.ruling else return true
    is_own = player_id == user_id
    may_settle =
      before.is_parent(user_id, family_id) and (not is_own or before.parent_count(family_id) <= 1)
    ruling.made_by == user_id and (may_settle or (is_own and not ruling.stands))
  })
}
