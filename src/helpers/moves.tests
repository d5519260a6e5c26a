// What people do in a scene, by the calls that their page would make. Feats are in the first game.
import calls { Edit, Seen }
import time { Date }
import server/scenarios { TestClient, move_clock }
import ../account { joined }
import ../calendar { date_of }
import ../days { Direction }
import ../doubts { ClaimId }
import ../feats { FeatId }
import ../game { Title }
import ../household { FamilyRole }
import ./readings { code_of, current_turn, user_id }
import ../answers
import ../families

// ## Families

// Returns the first parent of a new family.
pub fn founder(name: Str, zone: Str = "UTC") -> TestClient {
  parent = joined(name)
  parent.send(Server.families.start("{name}'s family", zone))
  parent
}

// Returns someone who has asked to join the parent's family, and their id.
pub fn applicant(parent: TestClient, name: Str) -> (TestClient, Text) {
  newcomer = joined(name)
  newcomer.send(Server.families.ask_to_join(code_of(parent)))
  waiting = parent.send(Server.household.overview()).waiting
  (newcomer, copy (waiting.first_where(it => it.name == name) else panic("not waiting")).id)
}

// Returns a new player in the parent's family.
pub fn admitted(parent: TestClient, name: Str) -> TestClient {
  (newcomer, id) = applicant(parent, name)
  parent.send(Server.household.let_in(id))
  newcomer
}

pub fn give_role(parent: TestClient, member: TestClient, role: FamilyRole) {
  parent.send(Server.household.set_role(user_id(member), role))
}

pub fn bring_back(parent: TestClient, leaver: TestClient) {
  leaver.send(Server.families.ask_to_join(code_of(parent)))
  parent.send(Server.household.let_in(parent.send(Server.household.overview()).waiting[0].id))
}

pub fn rename_to(person: TestClient, name: Str) {
  _ = person.send(Server.account.rename(Edit.of(person.send(Server.account.my_name()), name)))
}

// ## Days
// A scene starts on Monday, March 1, 2027, just after 09:00 UTC.

// Days past the 31st run on into April, and 0 is the last of February.
pub fn march(day: Int) -> Date {
  date_of(Date { year: 2027, month: 3, day: 1 }.day_number() + day - 1)
}

pub fn skip_days(count: Int) { move_clock(24h * count) }

pub fn go_to_work(member: TestClient, first: Int, last: Int) {
  _ = member.send(Server.days.mark_stretch(march(first), march(last), :work, none))
}

pub fn move_roster(member: TestClient, first: Int, shift: Int) -> Int {
  direction: Direction = if shift < 0 { :earlier } else { :later }
  member.send(Server.days.move_roster(march(first), shift.abs(), direction))
}

// ## Turns and feats

pub fn set_feat(setter: TestClient, title: Title = "20 catches") {
  setter.send(Server.feats.set(1, title, ""))
}

pub fn pass_turn(member: TestClient) {
  member.send(Server.feats.pass(Seen.of(current_turn(member))))
}

pub fn save_turn_as(member: TestClient) {
  member.send(Server.feats.save_turn(Seen.of(current_turn(member))))
}

pub fn feat_number(number: Int) -> FeatId { FeatId { game: 1, number } }

pub fn match_feat(player: TestClient, number: Int = 1) {
  player.send(Server.answers.report(feat_number(number), true, ""))
}

pub fn miss_feat(player: TestClient, number: Int = 1) {
  player.send(Server.answers.report(feat_number(number), false, ""))
}

pub fn claim_by(player: TestClient, number: Int = 1) -> ClaimId {
  ClaimId { feat: feat_number(number), player_id: user_id(player) }
}
