// Moves a roster that's already marked, when the flights change.
import time { Date }
import widgets/toasts
import ../../share/game_terms { max_days_moved }
import ../../src/days { DaysMoved, Direction }
import ./layout { Field }

pub view MoveForm() {
  fn move(first: Date, days: DaysMoved, direction: Direction) {
    count = await Server.days.move_roster(first, days, direction)
    toasts.show("Moved {count.with_noun("work day", "work days")}.", kind: :success)
  }

  // The form is blank after a move and after a reload, so a stray press can't repeat the move.
  <form
    class="card"
    data-never-store=""
    on.submit={
      await move(form)
      form.reset()
    }
  >
    <h2>"Move my roster"</h2>
    <div class="columns">
      <Field label="From" name="first" type="date" required/>
      <div class="pair">
        <Field
          label="Days to move"
          name="days"
          inputmode="numeric"
          placeholder="1 to {max_days_moved}"
          required
        />
        <div>
          <label>
            "Which way"
            <select name="direction" value="later">
              <option value="earlier">"Earlier"</option>
              <option value="later">"Later"</option>
            </select>
          </label>
        </div>
      </div>
    </div>
    <small class="muted">
      "Work days from that date on all move. Exam and Other days stay. "
      "A move later from inside a swing lengthens it: the gap that opens is Work too. "
      "If you're really home for that gap, clear it afterward."
    </small>
    <button>"Move my work days"</button>
  </form>
}
