// What someone sees until they're in a family.
import locale
import widgets/combobox
import ../../src/families
import ./layout { Field }

pub view Newcomer(name: Str) {
  <hgroup>
    <h1>"Hello, {name}"</h1>
    <p>"One of you starts the family, and the rest join it."</p>
  </hgroup>
  <div class="columns"><StartFamilyForm/></div>
}

view StartFamilyForm() {
  var search = ""
  live zones = Server.families.time_zones(@search)

  // allow(unchecked-edit): the zone is only a suggestion, from this device.
  <form class="card" on.submit={await Server.families.start(form)}>
    <hgroup>
      <h2>"Start a family"</h2>
      <p>"You'll be its first parent, so you let people in and settle doubts."</p>
    </hgroup>
    <Field label="Family name" name="name" placeholder="The Kellys" required autocomplete="off"/>
    <div>
      <label for="zone">"Time zone at home"</label>
      <combobox.SearchableSelect
        id="zone"
        name="zone"
        required
        initial={locale.zone_name().map(zone_option)}
        options={@zones.map(found => found.map(zone_option))}
        on.search={@search = value}
      />
      <small class="muted">
        "Everyone's days end at midnight there. It can't be changed later."
      </small>
    </div>
    <button class="primary">"Start a family"</button>
  </form>
}

fn zone_option(zone: Text) -> combobox.Option {
  combobox.Option { value: zone, label: zone.replace("_", " ") }
}
