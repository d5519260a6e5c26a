# Notes

## Open questions
None.

## Rules that must always hold
Days and deadlines
- Each person gets three free days to answer a feat, and a marked day never uses one up.
- Nobody marks or clears a day that has passed, or changes someone else's days, not even a parent.
- Moving a roster never changes an Exam or Other day, or a day that has passed, and a move later from inside a swing leaves no free day in the gap that it opens. One press moves a roster once, even on a bad connection, and a move that's refused changes nothing.
- At most three feats are running for you, unless they were set before there was a line. Silence costs you a strike only after that feat has run for three whole free days.
- Nothing that anyone answers, marks or calls off makes you late on the spot, or undoes or moves a strike.

Turns
- Only the player whose turn it is sets a feat, or one who spends a saved turn. Each turn of either kind sets one feat at most, unless it's given back, and nobody holds more than five saved turns.
- The turn only moves when it's taken, passed, skipped, saved or given back, or its player goes out. A day that you've marked never costs you a turn.

Feats and strikes
- A feat asks just the others who are still in, and its words never change. It gives a player at most one strike, and its setter none.
- Five strikes put a player out. The five earliest count, and on one day, those from the earlier feats.
- A feat, a call-off, a report, a ruling, a leaving and the end of a game each date from the day that they happen.
- Only you report your own try, and only until your deadline.
- A miss is final, and so is a parent's ruling. A feat that has given a strike that counts isn't called off.
- Only a parent settles a doubt. They only settle their own claim if nobody else in the family is a parent, or has been one on or after the day that the feat was set, so changing a role doesn't get round that. Nor does anyone who is still in call off a feat while their own claim on it is in doubt.
- A winner only loses the win if one of their claims is ruled a miss, or they give it up themselves.
- Nothing in a game changes once a parent has ended it or started the next, or its winner has left the family.

Families
- Nobody outside a family sees its days, feats or answers. That includes the site's admin and someone who is waiting to be let in.
- Nobody joins a family without asking to. Only a parent lets someone in, changes a role or removes someone else.
- A family that has members has a parent.
- Once someone is out of a family, nothing that they do changes what it sees, unless they ask to join again.

The page
- Two taps on one spot act on one person or feat at most.
- All of a note shows wherever its try does, on any screen from 320 pixels wide.
- A name only breaks in mid-word if that word can't fit across its card.

Who may do what

| Who | May |
|-|-|
| A visitor | Create an account and sign in |
| Someone with no family | Start one, as its first parent, or ask to join one by its code |
| A player | See all of their family's game and days, mark their own days, move their own roster, set a feat on their turn or with a saved one, save the turn of someone who has marked today, report their own tries, doubt someone else's claim, and leave |
| A parent | All that, and let people in, change roles, remove people, start and end games, deal people in, skip turns, call off other people's feats and settle doubts, even where that helps their own game |
| The site's staff and admins | Invite and disable accounts. That gives them nothing in any family |

## Other rules
Days
- A day ends at midnight in the time zone that the family was started with. The form suggests the device's own zone, even one that the search leaves out, and shows the time in the last one chosen by the server's clock.
- Any day from today to 366 days ahead can be marked, at any hour, and you can still answer or set a feat on it. A stretch or a roster that reaches outside those days marks nothing. One that fits replaces any mark under it, even an Exam day, with no warning.
- A roster moves 1 to 28 days either way, from a date, From, which is inside a swing if it and the day before are both Work. A day that's left becomes free, unless another lands on it or it's in the gap, which starts at From and is as long as the move. A Work day that lands on a day that stays marked merges into it, and moving back doesn't bring it back. It counts among the days moved, and the gap doesn't. From may be in the past, and a Work day may land there, so long as every day that has passed ends up as it was. Entering the same move again repeats it, so the form is blank after a move or a reload.

Feats
- A feat starts running even while you're away. It stops when you answer it, when it's called off, or on the day of its strike for silence, and the oldest in line starts that day if fewer than three are then running. A doubt doesn't make it run again.
- You may answer a feat that's in line, which starts no other. Like any unanswered feat, it holds up your win and can be called off.
- If nobody has answered a feat that's called off, or taken, saved or spent a turn since, its setter gets back the turn or the saved turn that it used, unless they're out.

Turns
- Turns go in the order of the scoreboard, and each game begins one seat further round. A turn has no time limit, and a parent needn't wait before skipping it.
- A turn that can be saved stays its player's until it is, and they may save it themselves, as may someone who isn't playing. Two presses save one turn, and the second is told so. A saved turn can't be skipped or passed, and clearing the mark doesn't take it back. It can be spent on any day, which doesn't spoil a pass, a skip or a save that's on its way. Whether a feat spends one depends on whose turn it is when the feat arrives.
- The turn of someone who holds five saved turns can't be saved, so the game waits, and says why. If they mark every day, a parent can only remove them or end the game.

Doubts and wins
- A claim can be doubted until its player is out or the game is closed, so a doubt can put a win on hold. It's no strike, however long it waits. Its player may own up to a miss until a parent has ruled, and every ruling shows who made it.
- A doubt that a parent can't settle about their own claim waits, and its card says that another parent has to settle it. Someone who was made a player before the app began to save the day of that doesn't count as another parent.
- Once a player is out, the feats that they hadn't answered don't count, and nor do the doubts about their claims.
- Nobody wins if the last player in goes out too. Nor does anybody if that player leaves, or ends the game as a parent, while a doubt holds up their win.

Families
- A latecomer who is dealt in starts with no strikes, and only answers later feats.
- What someone set and reported stays when they leave or are removed, and a winner keeps the win. The family's games, history and reminders use the name that they had then, and a request to join shows their current one. So does everything, if they left before the app began to save those names.
- A person is in one family at a time. A parent can't change their own role, and the last parent can only leave if nobody else is left.
- The last member to leave loses the family's history for good. Its code stops working, and anyone who had asked to join is no longer waiting.
- Two members can have the same name, and nothing then tells them apart. Only parents see an email address, and only while its owner is asking to join.

The page
- A second tap that lands on a question's own buttons answers it. If the question's row goes meanwhile, as when a feat leaves the line, it's withdrawn with a notice.
- The scoreboard shows the saved turns of everyone who has any. The turn's box says when its player is next free, if they've marked today.
- Your running feats come first, oldest first. Then come those in line, as a short list where you can answer them, and the doubts for you to settle. The rest are newest first, with the unfinished above the finished. A feat is unfinished while anyone who is in has yet to answer it, or has a claim on it in doubt.
- Others see "In line" in place of your deadline.

Reminders
- Once you ask for them, one comes on each unmarked day that a feat, your turn or a doubt that you can settle is waiting for you. It lists your running feats, and counts those in line and your saved turns. Saved turns alone send none.
- If a turn can be saved, a reminder tells the next player round who is in and hasn't marked today. If their reminders are off, nobody else is told.
