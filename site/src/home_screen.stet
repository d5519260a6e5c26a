// The first screen, which is the family's latest game once there is one.
import ../../src/board
import ../../src/families
import ./game_view { GameView }
import ./layout { Shell }
import ./new_game { NewGame }
import ./newcomer { Newcomer, Waiting }

view Home() at "/" in Shell {
  live me = await Server.families.me()
  live latest = await Server.board.latest()

  match @me.belonging {
    :no_family => <Newcomer name={@me.name}/>
    :waiting(family_name) => <Waiting family_name={family_name}/>
    :member(family_name) => {
      if @latest is some(game) {
        <GameView key={game.number} board={game} family_name={family_name} is_latest={true}/>
      } else {
        <BeforeFirstGame family_name={family_name}/>
      }
    }
  }
}

view BeforeFirstGame(family_name: Str) {
  <hgroup>
    <h1>{family_name}</h1>
    <p>"Nearly ready for your first game."</p>
  </hgroup>
  <div class="with-aside">
    <NewGame/>
    <div class="card stack">
      <h2>"Before you begin"</h2>
      <p>
        <a href="/days">"Mark your work and exam days"</a>
        " now, so that they never count toward your three days to match a feat."
      </p>
    </div>
  </div>
}
