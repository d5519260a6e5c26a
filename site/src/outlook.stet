// A chart of who is free on each of the next few weeks' days.
import locale
import ../../share/game_terms { Reason }
import ../../src/days { Outlook, PersonsDays }
import ./dates

pub view FamilyOutlook(outlook: Outlook) {
  <div class="card stack">
    <div class="row">
      <h2>"Everyone's next four weeks"</h2>
      <div class="legend end">
        <span class={dates.marked_class(none)}>"Free"</span>
        for reason in Reason.all key reason {
          <span class={dates.marked_class(reason)}>{reason.label}</span>
        }
      </div>
    </div>
    <div class="chart-row" aria-hidden="true">
      <span></span>
      <div class="track">
        for date in outlook.dates key date.day_number() {
          <span class="date" class.monday={date.weekday() == 1}>
            <small>{locale.weekday_name(date.weekday(), short: true).first_bytes(1)}</small>
            " {date.day}"
          </span>
        }
      </div>
    </div>
    for person in outlook.people { <PersonsRow person={person} outlook={outlook}/> }
  </div>
}

view PersonsRow(person: PersonsDays, outlook: Outlook) {
  <div class="chart-row">
    <strong>{person.name}</strong>
    <div class="track">
      for i, reason in person.reasons key i {
        words = "{person.name}, {dates.short(outlook.dates[i])}: {reason?.label else "Free"}"
        <span
          class="cell {dates.marked_class(reason)}"
          role="img"
          aria-label={words}
          title={words}
        ></span>
      }
    </div>
  </div>
}
