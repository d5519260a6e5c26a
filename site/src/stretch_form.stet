// Marks many days at once, such as an exam week or a roster of swings.
import time { Date }
import widgets/toasts
import ../../share/game_terms { Reason }
import ../../src/days { Roster }
import ./layout { Field }

pub view StretchForm(today: Date) {
  var repeats = false

  fn save(first: Date, last: Date, reason: Reason?, roster: Roster?) {
    count = await Server.days.mark_stretch(first, last, reason, roster)
    verb = if reason is none { "Cleared" } else { "Marked" }
    toasts.show("{verb} {count.with_noun("day", "days")}.", kind: :success)
  }

  <form
    class="card"
    on.submit={
      await save(form)
      form.reset()
      @repeats = false
    }
  >
    <h2>"Mark a stretch"</h2>
    <div class="pair">
      <Field label="First day" name="first" type="date" min="{today}" required/>
      <Field label="Last day" name="last" type="date" min="{today}" required/>
    </div>
    <label>
      "Mark as"
      <select name="reason" value="work">
        for reason in Reason.all key reason { <option value={reason.name}>{reason.label}</option> }
        <option value="">"Free again"</option>
      </select>
    </label>
    <label>
      <input type="checkbox" role="switch" checked={edit @repeats}/>"Repeat as a roster"
    </label>
    if @repeats {
      <div class="pair">
        <Field
          label="Days off between"
          name="roster.days_home"
          type="number"
          value="7"
          min="1"
          required
        />
        <Field label="Swings in all" name="roster.swings" type="number" value="4" min="1" required/>
      </div>
    }
    <button class="primary">"Save these days"</button>
  </form>
}
