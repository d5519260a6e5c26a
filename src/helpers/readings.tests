// What people are shown in a scene, in a form that's easy to compare.
import test_tabs { BrowserTab, css }
import server/scenarios { TestClient }
import ../board { Board }
import ../feat_cards { TryState }
import ../feats { Turn }
import ../household

pub fn user_id(member: TestClient) -> Text {
  relatives = member.send(Server.household.overview()).relatives
  copy (relatives.first_where(it => it.is_me) else panic("not listed")).id
}

pub fn code_of(parent: TestClient) -> Text {
  parent.send(Server.household.overview()).code else panic("only a parent has the code")
}

pub fn board_for(member: TestClient) -> Board {
  member.send(Server.board.latest()) else panic("no game has been started")
}

pub fn current_turn(member: TestClient) -> Turn {
  (board_for(member).turn else panic("it's over")).turn
}

pub fn strikes(member: TestClient) -> List<Int> { board_for(member).players.map(it => it.strikes) }

pub fn saved_turns(member: TestClient) -> List<Int> {
  board_for(member).players.map(it => it.saved_turns)
}

// How each try at the newest feat stands.
pub fn try_states(member: TestClient) -> List<TryState> {
  board_for(member).feats[0].tries.map(it => it.state)
}

pub fn deadlines(member: TestClient) -> List<Text> {
  try_states(member).map(state => if state is :trying(left) { "{left.deadline}" } else { "none" })
}

// How many crosses are drawn beside each player.
pub fn crosses(tab: BrowserTab) -> List<Int> {
  List.filled_by(tab.count(css("#scoreboard li")), i => {
    tab.count(css("#scoreboard li:nth-child({i + 1}) .struck"))
  })
}

// Refusals that both the server's tests and the page's expect.
pub const holds_five = "Nobody can hold more than five saved turns, so the game waits."
pub const settle_first = "The last player in may have won, so settle the doubts first."
