// One game: how it stands, what's waiting for this person, and its feats.
import icons { Icon }
import locale
import widgets/dialog
import ../../share/headline { Headline }
import ../../src/board { Board }
import ../../src/feat_cards { FeatCard }
import ../../src/games
import ./dates
import ./feat_list { FeatList, Place, place_of }
import ./how_to_play { HowToPlay }
import ./line_list { LineList }
import ./new_game { NewGame }
import ./scoreboard { Scoreboard }
import ./turn_box { TurnBox }

pub view GameView(board: Board, is_latest: Bool = false) {
  <hgroup>
    <h1>"Game {board.number}"</h1>
    <p>
      "{board.family_name} · "
      if board.is_over {
        "Started on {locale.date(board.started_on)}"
      } else {
        "Today at home is {dates.short(board.today)}"
      }
    </p>
  </hgroup>
  <div class="game">
    <div class="stack">
      <Scoreboard board={board}/>
      <div class="wide-only"><HowToPlay/></div>
    </div>
    <div class="stack">
      <Announcement headline={board.headline}/>
      if is_latest and board.is_over { <NewGame/> }
      if board.turn is some(card) { <TurnBox card={card}/> }
      <FeatList
        id="waiting"
        heading="Waiting for you"
        cards={feats_at(board, :running).reversed()}
        today={board.today}
      />
      <LineList cards={feats_at(board, :in_line).reversed()}/>
      <FeatList
        id="to-settle"
        heading="For you to settle"
        cards={feats_at(board, :to_settle).reversed()}
        today={board.today}
      />
      <FeatList
        id="feats"
        heading="Feats"
        cards={feats_at(board, :unfinished) + feats_at(board, :finished)}
        today={board.today}
      />
      <div class="narrow-only"><HowToPlay/></div>
      if board.may_manage { <ParentsControls board={board}/> }
    </div>
  </div>
}

// The newest comes first.
fn feats_at(board: Board, place: Place) -> List<FeatCard> {
  board.feats.filter(feat => place_of(feat) == place)
}

view Announcement(headline: Headline) {
  if headline is :playing { return }

  <div class="announcement" class.victory={headline is :won(_)}>
    <Icon name={if headline is :won(_) { icons.trophy } else { icons.flag }}/>
    <hgroup class="holds-name">
      <h2>{headline.summary()}</h2>
      <p>
        match headline {
          :won(_) => "The last one standing. Well played, all."
          :last_stand(
            _
          ) => "They win if they're still in once their feats are answered and settled."
          else => "Nobody wins this one."
        }
      </p>
    </hgroup>
  </div>
}

view ParentsControls(board: Board) {
  fn deal_in(id: Text, name: Text) {
    detail = "They start with no strikes, and only answer later feats."
    if await dialog.confirm("Deal {name} in?", detail, accept: "Deal them in") {
      await Server.games.deal_in(board.number, id)
    }
  }

  fn end_game() {
    detail = "Nobody wins, and the feats that are still open are dropped."
    if await dialog.confirm("End this game?", detail, accept: "End it", is_destructive: true) {
      await Server.games.end(board.number)
    }
  }

  <div class="row">
    for person in board.latecomers {
      <button class="deal typed" on.click={await deal_in(person.id, person.name)}>
        <Icon name={icons.user_plus}/>
        "Deal {person.name} in"
      </button>
    }
    if board.end_refusal is some(reason) {
      <p class="muted">"You can't end the game yet. {reason}"</p>
    } else {
      <button class="ghost end" on.click={await end_game()}>"End the game early"</button>
    }
  </div>
}
