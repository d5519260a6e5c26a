// A chart of who is free on each of the next few weeks' days.
import locale
import ../../share/game_terms { Reason }
import ../../src/days { Outlook, PersonsDays }
import ./dates

pub view FamilyOutlook(outlook: Outlook) {
  <div class="card stack">
    <div class="row">
      <h2>"Everyone's next four weeks"</h2>
      <div class="legend end">
        <span class="marked-no">"Free"</span>
        for reason in Reason.all key reason {
          <span class="marked-{reason.name}">{reason.label}</span>
        }
      </div>
    </div>
    <div class="line" aria-hidden="true">
      <span></span>
      <div class="track">
        for date in outlook.dates key date.day_number() {
          <span class="date" class.monday={date.weekday() == 1}>
            <small>{locale.weekday_name(date.weekday(), short: true).first_bytes(1)}</small>
            " {date.day}"
          </span>
        }
      </div>
    </div>
    for person in outlook.people { <PersonsLine person={person} outlook={outlook}/> }
  </div>
}

view PersonsLine(person: PersonsDays, outlook: Outlook) {
  <div class="line">
    <strong>{person.name}</strong>
    <div class="track">
      for i, reason in person.reasons key i {
        words = "{person.name}, {dates.short(outlook.dates[i])}: {reason?.label else "Free"}"
        <span
          class="cell marked-{reason?.name else "no"}"
          role="img"
          aria-label={words}
          title={words}
        ></span>
      }
    </div>
  </div>
}
