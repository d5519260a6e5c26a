# Notes

## Open questions
None.

## Rules that must always hold
Days and deadlines
- Each person gets three free days to answer a feat, and a marked day never uses one up.
- Nobody marks or clears a day that has passed.
- Nobody changes someone else's days, not even a parent.
- Moving a roster never changes an Exam or Other day, or a day that has passed.
- Moving a roster later from inside a swing leaves no free day in the gap that it opens.
- One press moves a roster once, even on a bad connection, and a move that's refused changes nothing.
- At most three feats are running for you, unless they were set before there was a line. Silence costs you a strike only after that feat has run for three whole free days.
- Nothing that anyone answers, marks or calls off makes you late on the spot, or undoes or moves a strike.

Feats and strikes
- Only the player whose turn it is sets a feat, or one who spends a saved turn. Its words never change afterward.
- A feat asks just the others who are still in. It gives a player at most one strike, and its setter none.
- Five strikes put a player out. The five earliest count, and on one day, those from the earlier feats.
- A feat, a call-off, a report, a ruling, a leaving and the end of a game each date from the day that they happen.
- Only you report your own try, and only until your deadline.
- Only a parent settles a doubt. They only settle their own claim if nobody else in the family is a parent, or has been one on or after the day that the feat was set.
- Nobody calls off a feat while their own claim on it is in doubt.
- A parent can't get rid of a doubt about their own claim by changing a role or by calling off the feat.
- A miss is final, and so is a parent's ruling. A feat that has given a strike that counts isn't called off.
- The turn only moves when it's taken, passed, skipped, saved or given back, or its player goes out.
- A day that you've marked never costs you a turn.
- Each turn, saved or not, sets one feat at most, unless it's given back.
- Nobody holds more than five saved turns.
- A winner only loses the win if one of their claims is ruled a miss, or they give it up themselves.
- Nothing in a game changes once a parent has ended it or started the next, or its winner has left the family.

Families
- Nobody outside a family sees its days, feats or answers. That includes the site's admin and someone who is waiting to be let in.
- Only a parent lets someone in, changes a role or removes someone else.
- Nobody joins a family without asking to.
- A family that has members has a parent.
- Once someone is out of a family, nothing that they do changes what it sees, unless they ask to join again.

The page
- Two taps on one spot act on one person or feat at most. So a double tap never lets in, promotes or claims more than the first tap was aimed at.
- All of a note shows wherever its try does, on any screen from 320 pixels wide.
- A name only breaks in mid-word if that word can't fit across its card.

Who may do what

| Who | May |
|-|-|
| A visitor | Create an account and sign in |
| Someone with no family | Start one, as its first parent, or ask to join one by its code |
| A player | See all of their family's game and days, mark their own days, move their own roster, set a feat on their turn or with a saved one, save the turn of someone who has marked today, report their own tries, doubt someone else's claim, and leave |
| A parent | All that, and let people in, change roles, remove people, start and end games, and settle doubts |
| The site's staff and admins | Invite and disable accounts. That gives them nothing in any family |

## Other rules
- A day ends at midnight at home. A family picks its time zone when it's started, and that never changes.
- The search for a time zone leaves out those whose names give their offset backward, such as Etc/GMT+8. A device's own zone is suggested even if it's one of those. The form shows the day and time in the zone that was last chosen, by the server's clock.
- A feat starts running for you on the day that it's set, whether or not you're away, unless you already have three running. Then it waits in line, oldest first, with no deadline.
- Free days are counted from the day after a feat starts running for you. Saying nothing is a miss once the third has ended.
- A feat stops running when you answer it, when it's called off, or on the day of its strike for silence. That day the next in line starts, if there's room. A doubt doesn't make a feat run again.
- You may answer a feat that's in line, which starts no other. Like any unanswered feat, it holds up your win and can be called off.
- A feat that was set before there was a line runs from the day that it was set, even if that makes more than three. Newer ones wait until fewer than three are running.
- A day counts even if the server was down, and nobody can lift a strike that came of that.
- Today can be marked, at any hour. Someone who marks every day gets no strike for silence and can't be skipped, so once they hold five saved turns a parent can only remove them or end the game.
- Days can be marked up to 366 days ahead. A stretch or a roster that starts in the past, or runs beyond that, marks nothing.
- Moving your roster takes all of your Work days on or after a date, From, and moves them 1 to 28 days earlier or later. A day that one leaves becomes free, unless another lands on it or the swing is lengthened.
- From is inside a swing if it and the day before are both Work. A move later from there lengthens the swing: the gap, which starts at From and is as long as the move, is Work too, apart from its Exam and Other days. Filling it adds nothing to the count of days moved.
- A Work day that lands on a day that stays marked merges into it, and that day keeps its reason. It counts among those moved, and moving back doesn't bring it back.
- A move is refused whole if you have no Work day on or after From, if one would land more than 366 days ahead, or if a day that has passed would change. From may be in the past, and a Work day may land there, so long as every day that has passed ends up as it was. So a swing that began last week can be cut short from today, or lengthened.
- The form that moves a roster is blank again after a move or a reload, so that a stray press can't repeat it.
- A marked day doesn't stop you from answering or setting a feat.
- Turns go in the order of the scoreboard, and each game begins one seat further round. A turn has no time limit, but a parent may skip it, with no wait, on a day that its player hasn't marked.
- When the turn is with someone who has marked today, anyone in the family may save it, even that player or someone who isn't playing. The player gains a saved turn, and the turn moves on as after a pass. Until then it's still theirs, and they may set a feat or pass from where they are. Two presses on one turn save one, and the second is told so.
- The turn of someone who holds five saved turns can't be saved, so the game waits for them, and says why.
- While two or more are in, a player may spend a saved turn on any day, to set a feat out of turn. The turn stays where it is, so a pass, a skip or a save that's on its way still counts. On their own turn, they use that one instead. Which it is depends on whose turn it is when the feat arrives.
- Saved turns can't be skipped or passed, and clearing the mark doesn't take one back. They lapse when their player is out, or fewer than two are in, or the game ends.
- The last player in wins, once their own feats are answered and their doubts settled. If those put them out too, nobody wins.
- A parent who is playing keeps their powers, even where those help them. They may call off a feat that they have yet to answer, skip the others' turns, or deal themselves in late.
- A feat's setter or a parent may call it off while someone is still trying it, unless it has given one of someone's five strikes. If nobody has answered it or taken a turn since, its setter goes again, unless they're out. Saving a turn and spending one each count as taking a turn. A feat from a saved turn gives back the saved turn instead.
- Anyone in the family may doubt someone else's claim, and take their own doubt back. A claim in doubt is no strike, however long it waits.
- If a parent can't settle a doubt about their own claim, it waits, and its card says that another parent has to settle it. No reminder asks a parent to settle a doubt that they can't.
- Every ruling shows who made it.
- A parent who has left or was removed stops counting as another parent, even if they come back as a player. So does one who was made a player before the app began to save the day of that.
- A claim can be doubted until its player is out, or the game is ended, its winner leaves or the next one starts. So a doubt can put a win on hold.
- While only doubts stand between the last player in and the win, nobody else can end the game or remove them. That player may still leave, or end the game if they're a parent, and then nobody wins.
- A player may own up that their claim was a miss, unless a parent has already ruled on it.
- Once a player is out, the feats that they hadn't answered don't count. Nor do the doubts about their claims, so those don't stop them from calling off a feat.
- A parent may deal a latecomer in while two or more are still playing. They start with no strikes, and only answer later feats.
- Someone who leaves or is removed is out of that game for good, though a winner keeps the win. What they set and reported stays.
- A family sees someone who has left or was removed by the name that they had then, in its games, history and reminders. If they're let in again, it sees their current name everywhere. A parent sees the current name on a request to join. Someone who left before the app began to save those names goes by their current one.
- A person is in one family at a time. A parent can't change their own role, and the last parent can only leave if nobody else is left.
- If staff disable a family's only parent, nobody takes their place. The others can't settle a doubt, skip that parent's turn or start a game, though they can leave and start a new family.
- Anyone may create an account, and there's no limit on a family's players, feats or calls.
- Once everyone has left a family, its code stops working, and anyone who had asked to join is no longer waiting.
- Every button that acts on a person, or on a feat that has been set, asks first. A second tap that lands on the question's own buttons answers it. If its row goes meanwhile, as when a feat leaves the line, the question is withdrawn with a notice.
- Only parents see the family's code, and the email address of someone who asks to join.
- The scoreboard shows the saved turns of everyone who has any. The turn's box says when its player is next free, if they've marked today.
- Your running feats come first, oldest first. Then come those in line, as a short list where you can answer them, and the doubts for you to settle. The rest are newest first, with the unfinished above the finished. A feat is unfinished while anyone who is in has yet to answer it, or has a claim on it in doubt.
- Others see "In line" in place of your deadline.
- Reminders are off until you ask for them, and go off when you leave the family. One comes at 7 in the morning at home, on each unmarked day that a feat, a doubt or your turn is waiting for you. It lists your running feats, and counts those in line and your saved turns. Saved turns alone send none.
- If a turn can be saved, a reminder tells the next player round who is in and hasn't marked today. If their reminders are off, nobody else is told.
