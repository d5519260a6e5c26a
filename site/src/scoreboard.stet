// Each player's strikes and saved turns, in the order of their turns.
import avatar { Avatar }
import icons { Icon }
import ../../share/game_terms { Reason, strikes_to_go_out }
import ../../src/board { Board, PlayerCard }
import ./dates

pub view Scoreboard(board: Board) {
  <div class="card slate">
    <h2>"Strikes"</h2>
    <ul class="list" id="scoreboard">
      for player in board.players {
        <PlayerRow player={player} has_turn={board.turn?.turn.player_id == player.id}/>
      }
    </ul>
  </div>
}

view PlayerRow(player: PlayerCard, has_turn: Bool) {
  <li class.gone={player.standing is not :playing}>
    <span class="face" class.has-turn={has_turn}><Avatar name={player.name}/></span>
    <div>
      <strong>
        {player.name} if player.is_me { " (you)" }
      </strong>
      if whereabouts(player) is some(words) { <small>{words}</small> }
      if player.saved_turns > 0 {
        <small class="saved">{player.saved_turns.with_noun("saved turn", "saved turns")}</small>
      }
    </div>
    <span
      class="pips"
      role="img"
      aria-label="{player.name}: {player.strikes.with_noun("strike", "strikes")}"
    >
      for pip in 0..strikes_to_go_out {
        <span class="pip" class.struck={pip < player.strikes}><Icon name={icons.x}/></span>
      }
    </span>
  </li>
}

fn whereabouts(player: PlayerCard) -> Text? {
  match player.standing {
    :out => "Out"
    :left => "Left the family"
    :playing =>
      player.absence.map(away => "{where_they_are(away.reason)}, free {dates.brief(away.free_on)}")
  }
}

table where_they_are(reason: Reason) -> Str {
  :work  => "At work"
  :exam  => "In exams"
  :other => "Away"
}
