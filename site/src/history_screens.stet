// The family's games so far, and any one of them in full.
import icons { Icon }
import locale
import extra/data_table
import ../../src/board
import ../../src/history { Champion, PastGame }
import ./game_view { GameView }
import ./layout { Shell }

view HistoryScreen() at "/games" in Shell {
  live past = await Server.history.all()

  <title>"History"</title>
  <h1>"History"</h1>
  if not @past.champions.is_empty() { <TrophyShelf champions={@past.champions}/> }
  <GamesTable games={@past.games}/>
}

view TrophyShelf(champions: List<Champion>) {
  <ul class="shelf">
    for champion in champions {
      <li class="card row">
        <Icon name={icons.trophy}/>
        <p><strong>{champion.name}</strong> " {champion.wins.with_noun("win", "wins")}"</p>
      </li>
    }
  </ul>
}

view GamesTable(games: List<PastGame>) {
  live columns = [
    data_table.column("number", "Game", width: 104),
    data_table.column("result", "Result"),
    data_table.column("started_on", "Started"),
    data_table.column("players", "Players", sortable: false, cell_class: "wrap"),
    data_table.column("feats", "Feats"),
  ]
  live table = data_table.table(
    games,
    game => "{game.number}",
    @columns,
    default_sort: "-number",
    is_paged: false,
  )

  <data_table.Table
    table={@table}
    label="Games"
    empty="Your games will be listed here."
    style.max-height="70vh"
  >
    view cell(game, field) {
      match field {
        "number" => <a class="row-link" href="/games/{game.number}">"Game {game.number}"</a>
        "started_on" => "{locale.date(game.started_on)}"
        "result" | "players" => <span class="holds-name">"{@table.cell_text(game, field)}"</span>
        else => "{@table.cell_text(game, field)}"
      }
    }
  </data_table.Table>
}

view PastGameScreen(number: Int) at "/games/{number}" in Shell {
  live game = await Server.board.numbered(number)

  <title>"Game {number}"</title>
  <GameView board={@game}/>
}
