// The rules, for the players.

pub view HowToPlay(...details) {
  <details class="card" ...>
    <summary>"How it's played"</summary>
    <ol class="stack">
      <li>"On your turn, do something tricky, and set it as a feat."</li>
      <li>
        "The others each get three free days to match it, starting the next day. "
        <a href="/days">"Days that you've marked"</a>
        " never count, though you may still try on one."
      </li>
      <li>"A miss is a strike, and so is not answering. Five strikes put you out."</li>
      <li>"Anyone can doubt a claim, and a parent settles it."</li>
      <li>"The last player in wins, once they've answered all of their feats."</li>
    </ol>
  </details>
}
