// Where a person marks their days, and sees when the rest of the family is free.
import ../../src/days
import ./layout { Shell }
import ./month { MonthCalendar }
import ./outlook { FamilyOutlook }
import ./stretch_form { StretchForm }

view DaysScreen() at "/days" in Shell {
  live mine = await Server.days.mine()
  live everyone = await Server.days.outlook()

  <title>"Days"</title>
  <hgroup>
    <h1>"Your days"</h1>
    <p>"Mark the days when you can't try a feat. They never count toward your three."</p>
  </hgroup>
  <div class="with-aside">
    <MonthCalendar mine={@mine}/>
    <div class="stack"><StretchForm today={@mine.today}/></div>
  </div>
  <FamilyOutlook outlook={@everyone}/>
}
