// The first screen, which is the family's latest game once there is one.
import ../../src/board
import ../../src/families
import ./game_view { GameView }
import ./how_to_play { HowToPlay }
import ./layout { Shell }
import ./new_game { NewGame }
import ./newcomer { Newcomer, Waiting }

view Home() at "/" in Shell {
  live me = await Server.families.me()
  live latest = await Server.board.latest()

  match @me.belonging {
    :no_family => <Newcomer name={@me.name}/>
    :waiting(family_name) => <Waiting family_name={family_name}/>
    :member(family_name) => {
      if @latest is some(game) {
        <GameView key={game.number} board={game} is_latest={true}/>
      } else {
        <BeforeFirstGame family_name={family_name}/>
      }
    }
  }
}

view BeforeFirstGame(family_name: Str) {
  <hgroup>
    <h1>{family_name}</h1>
    <p>"Before your first game, " <a href="/days">"mark your work and exam days"</a> "."</p>
  </hgroup>
  <div class="with-aside">
    <NewGame/>
    <HowToPlay open/>
  </div>
}
