// Where a parent picks the players for a game, and the others are told to wait for that.
import avatar { Avatar }
import ../../src/games
import ../../src/household { Household }

pub view NewGame() {
  live home = Server.household.overview()

  if @home is some(family) {
    if not family.may_manage {
      <p class="empty">"A parent starts the next game."</p>
    } else if family.relatives.size < 2 {
      <div class="empty">
        <p>"A game takes at least two."</p>
        <a class="button primary" href="/family">"Bring your family in"</a>
      </div>
    } else {
      <PlayerPicker family={family}/>
    }
  }
}

view PlayerPicker(family: Household) {
  <form class="card" on.submit={await Server.games.start(form)}>
    <h2>"Start a new game"</h2>
    <fieldset name="players">
      <legend>"Who's playing?"</legend>
      for person in family.relatives {
        <label class="pick">
          <input type="checkbox" name="players" value={person.id} aria-label={person.name} checked/>
          <Avatar name={person.name}/>
          <span class="holds-name">{person.name}</span>
        </label>
      }
    </fieldset>
    <button class="primary">"Start the game"</button>
  </form>
}
