// What someone sees until they're in a family.
import editing { Draft }
import icons { Icon }
import locale
import widgets/combobox
import ../../src/families
import ./dates
import ./layout { Field }

pub view Newcomer(name: Str) {
  <hgroup>
    <h1>"Hello, {name}"</h1>
    <p>"One of you starts the family, and the rest join it."</p>
  </hgroup>
  <div class="columns"><JoinFamilyForm/><StartFamilyForm/></div>
}

pub view Waiting(family_name: Str) {
  <div class="empty">
    <Icon name={icons.door_closed}/>
    <h1>"You've asked to join {family_name}"</h1>
    <p>"A parent has to let you in. This page will change as soon as they do."</p>
    <button on.click={await Server.families.stop_asking()}>"Stop asking"</button>
  </div>
}

view JoinFamilyForm() {
  <form class="card" on.submit={await Server.families.ask_to_join(form)}>
    <hgroup>
      <h2>"Join your family"</h2>
      <p>"A parent can find the code on their Family page."</p>
    </hgroup>
    <Field label="Family code" name="code" placeholder="K7QM-2X9D" required autocomplete="off"/>
    <button class="primary">"Ask to join"</button>
  </form>
}

view StartFamilyForm() {
  var search = ""
  live zones = Server.families.time_zones(@search)

  // allow(unchecked-edit): the zone is only a suggestion, from this device.
  var zone = Draft.of(locale.zone_name())

  <form class="card" edits={edit @zone} key="new" on.submit={await Server.families.start(form)}>
    <hgroup>
      <h2>"Start a family"</h2>
      <p>"You'll be its first parent, so you let people in and settle doubts."</p>
    </hgroup>
    <Field label="Family name" name="name" placeholder="The Kellys" required autocomplete="off"/>
    <div class="labeled">
      <label for="zone">"Time zone at home"</label>
      <small class="muted">"Search by city, such as Sydney."</small>
      <combobox.SelectField
        id="zone"
        required
        value={edit @zone}
        saved={locale.zone_name().map(zone_option)}
        options={@zones.map(found => found.map(zone_option))}
        on.search={@search = value}
      />
      <div role="status">
        if @zone.value() is some(chosen) { <TimeIn zone={chosen}/> }
      </div>
      <small class="muted">
        "Everyone's days end at midnight there. It can't be changed later."
      </small>
    </div>
    <button class="primary">"Start a family"</button>
  </form>
}

view TimeIn(zone: Text) {
  live there = Server.families.time_in(zone)

  if @there is some(some(now)) {
    place = zone_option(zone).label
    "It's now {locale.time(now.time_of_day)} on {dates.short(now.date)} in {place}."
  }
}

fn zone_option(zone: Text) -> combobox.Option {
  combobox.Option { value: zone, label: zone.replace("_", " ") }
}
