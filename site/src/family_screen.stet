// Who is in the family. A parent also lets people in here, and changes their roles.
import avatar { Avatar }
import icons { Icon }
import router
import widgets/dialog
import widgets/toasts
import ../../src/household { Relative, Waiting }
import ./layout { Shell }

view FamilyScreen() at "/family" in Shell {
  live home = await Server.household.overview()

  <title>"Family"</title>
  <hgroup>
    <h1>{@home.name}</h1>
    <p>"Days end at midnight, {@home.zone.replace("_", " ")} time."</p>
  </hgroup>
  <div class="with-aside">
    <div class="stack">
      if not @home.waiting.is_empty() {
        <div class="card stack attention">
          <h2>"Waiting to be let in"</h2>
          <ul class="list" id="waiting">
            for person in @home.waiting { <WaitingRow person={person}/> }
          </ul>
        </div>
      }
      <div class="card stack">
        <h2>"Who's in"</h2>
        <ul class="list" id="relatives">
          for person in @home.relatives {
            <RelativeRow person={person} may_manage={@home.may_manage and not person.is_me}/>
          }
        </ul>
      </div>
    </div>
    if @home.code is some(code) { <Invitation code={code}/> }
  </div>
  <div>
    <button class="ghost" on.click={await leave()}>
      <Icon name={icons.log_out}/>"Leave the family"
    </button>
  </div>
}

fn leave() {
  detail = "You'll be out of any game that's going, and a parent would have to let you back in."
  if await dialog.confirm("Leave the family?", detail, accept: "Leave", is_destructive: true) {
    await Server.household.leave()
    router.push("/")
  }
}

view WaitingRow(person: Waiting) {
  fn let_in() {
    detail = "Their address is {person.email}. They'll see the family's days and feats."
    if await dialog.confirm("Let {person.name} in?", detail, accept: "Let them in") {
      await Server.household.let_in(person.id)
    }
  }

  fn turn_away() {
    detail = "Their address is {person.email}. They can ask again."
    if await dialog.confirm("Turn {person.name} away?", detail, accept: "Turn them away") {
      await Server.household.turn_away(person.id)
    }
  }

  <li>
    <Avatar name={person.name}/>
    <div>{person.name} <small>{person.email}</small></div>
    <span class="row">
      <button class="primary" aria-label="Let {person.name} in" on.click={await let_in()}>
        "Let in"
      </button>
      <button
        class="ghost icon"
        title="Turn away"
        aria-label="Turn {person.name} away"
        on.click={await turn_away()}
      >
        <Icon name={icons.x}/>
      </button>
    </span>
  </li>
}

view RelativeRow(person: Relative, may_manage: Bool) {
  fn give_role(role: household.FamilyRole) {
    detail = "Only a parent lets people in, changes roles and settles doubts."
    if await dialog.confirm(
      "Make {person.name} a {role.name}?",
      detail,
      accept: "Make them a {role.name}",
    ) {
      await Server.household.set_role(person.id, role)
    }
  }

  fn remove() {
    detail = "They'll be out of any game that's going, and won't see the family's days or feats."
    if await dialog.confirm(
      "Remove {person.name}?",
      detail,
      accept: "Remove",
      is_destructive: true,
    ) {
      await Server.household.remove(person.id)
    }
  }

  <li>
    <Avatar name={person.name}/>
    <div>
      {person.name}
      <small>
        if person.role is :parent { "Parent" } else { "Player" }
        if person.is_me { " (you)" }
      </small>
    </div>
    if may_manage {
      other_role: household.FamilyRole = if person.role is :parent { :player } else { :parent }
      <span class="row">
        <button
          class="small"
          aria-label="Make {person.name} a {other_role.name}"
          on.click={await give_role(other_role)}
        >
          "Make a {other_role.name}"
        </button>
        <button
          class="ghost icon"
          title="Remove"
          aria-label="Remove {person.name}"
          on.click={await remove()}
        >
          <Icon name={icons.user_minus}/>
        </button>
      </span>
    }
  </li>
}

view Invitation(code: Str) {
  <div class="card stack">
    <h2>"Bring someone in"</h2>
    <p class="muted">
      "They create an account on this site, and enter this code. Then you let them in."
    </p>
    <p class="family-code">{code}</p>
    <div class="row">
      <button on.click={if await Clipboard.write(code) { toasts.show("The code was copied.") }}>
        <Icon name={icons.clipboard}/>
        "Copy"
      </button>
      <button class="ghost" on.click={await Server.household.change_code()}>
        "Change the code"
      </button>
    </div>
  </div>
}
