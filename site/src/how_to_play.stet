// The rules, for the players.

pub view HowToPlay(...details) {
  <details class="card" ...>
    <summary>"How it's played"</summary>
    <ol class="stack">
      <li>"On your turn, do something tricky, and set it as a feat."</li>
      <li>
        "The others each get three free days to match it, starting the next day. "
        <a href="/days">"Days that you've marked"</a>
        " never count, though you may still try on one."
      </li>
      <li>
        "You only have three feats running at a time. Any more wait in line with no deadline, and "
        "the oldest starts when one is answered, is called off or runs out. Its three free days "
        "begin the day after that. You can answer a feat while it's in line."
      </li>
      <li>
        "If it's your turn on a day that you've marked, anyone can save the turn for you, and play "
        "goes on. You can hold up to five saved turns, and spend one on any day to set a feat out "
        "of turn. They lapse if you go out, or nobody else is left in."
      </li>
      <li>"A miss is a strike, and so is not answering. Five strikes put you out."</li>
      <li>"Anyone can doubt a claim, and a parent settles it."</li>
      <li>"The last player in wins, once they've answered all of their feats."</li>
    </ol>
  </details>
}
