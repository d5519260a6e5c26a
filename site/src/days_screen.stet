// Where a person marks their days, and sees when the rest of the family is free.
import time { Date }
import ../../src/board { Board }
import ../../src/days
import ../../src/reminders
import ./layout { Shell }
import ./month { MonthCalendar }
import ./move_form { MoveForm }
import ./outlook { FamilyOutlook }
import ./stretch_form { StretchForm }

view DaysScreen() at "/days" in Shell {
  live mine = await Server.days.mine()
  live everyone = await Server.days.outlook()
  live game = await Server.board.latest()
  live gets_reminders = await Server.reminders.are_on()

  <title>"Days"</title>
  <hgroup>
    <h1>"Your days"</h1>
    <p>"Mark the days when you can't try a feat. They never count toward your three."</p>
  </hgroup>
  <div class="with-aside">
    <MonthCalendar mine={@mine} deadlines={@game.map(my_deadlines) else []}/>
    <div class="stack">
      <StretchForm today={@mine.today}/><ReminderSwitch is_on={@gets_reminders}/>
    </div>
    <MoveForm/>
  </div>
  <FamilyOutlook outlook={@everyone}/>
}

fn my_deadlines(game: Board) -> List<Date> {
  game.feats.flat_map(feat => feat.tries).filter_map(attempt => {
    if attempt.may_report and attempt.state is :trying(left) { left.deadline } else { none }
  })
}

view ReminderSwitch(is_on: Bool) {
  live shown = Server.reminders.switch.pending.last()?.args.is_on else is_on

  <div class="card">
    <label>
      <input
        type="checkbox"
        role="switch"
        checked={@shown}
        on.change={Server.reminders.switch(checked)}
      />
      "Email me on free mornings"
    </label>
    <small class="muted">"At 7, if something's waiting for you. Never on a marked day."</small>
  </div>
}
