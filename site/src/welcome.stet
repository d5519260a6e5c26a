// What a visitor sees: how the game goes, and the form to sign in.
import icons { Icon }
import ./sign_in { SignInForm }

pub view Welcome() {
  <main class="welcome">
    <div class="stack">
      <span class="mark"><Icon name={icons.pickaxe}/></span>
      <h1>"Match That " <em>"While Away"</em></h1>
      <p class="lead">"A family game of feats, for families who aren't always under one roof."</p>
      <ul class="stack">
        <li>
          <Icon name={icons.target}/>
          <p>
            <strong>"Do something, then set it."</strong> " Twenty catches against a wall, say."
          </p>
        </li>
        <li>
          <Icon name={icons.calendar_days}/>
          <p>
            <strong>"Everyone gets three free days to match it."</strong>
            " Work and exam days never count."
          </p>
        </li>
        <li>
          <Icon name={icons.trophy}/>
          <p>
            <strong>"A miss is a strike."</strong> " Five and you're out. The last one in wins."
          </p>
        </li>
      </ul>
    </div>
    <SignInForm/>
  </main>
}
