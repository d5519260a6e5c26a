# Notes

## Open questions
None.

## Rules that must always hold
Days and deadlines
- Each person gets three free days to answer a feat, and a marked day never uses one up.
- Nobody marks or clears a day that has passed.
- Nobody changes someone else's days, not even a parent.
- Changing your days never makes you late on the spot, and never undoes a deadline that you missed.

Feats and strikes
- Only the player whose turn it is sets a feat, and its words never change afterward.
- A feat asks just the others who are still in. It gives a player at most one strike, and its setter none.
- Five strikes put a player out. The five earliest count, and on one day, those from the earlier feats.
- A feat, a report, a ruling, a leaving and the end of a game each date from the day that they happen.
- Only you report your own try, and only until your deadline.
- Only a parent settles a doubt. They only settle their own claim if nobody else in the family is a parent, or has been one on or after the day that the feat was set.
- Nobody calls off a feat while their own claim on it is in doubt.
- A parent can't get rid of a doubt about their own claim by changing a role or by calling off the feat.
- A miss is final, and so is a parent's ruling. A feat that has given a strike that counts isn't called off.
- The turn only moves when it's taken, passed, skipped or given back, or its player goes out.
- A winner only loses the win if one of their claims is ruled a miss, or they give it up themselves.
- Nothing in a game changes once a parent has ended it or started the next, or its winner has left the family.

Families
- Nobody outside a family sees its days, feats or answers. That includes the site's admin and someone who is waiting to be let in.
- Only a parent lets someone in, changes a role or removes someone else.
- Nobody joins a family without asking to.
- A family that has members has a parent.
- Once someone is out of a family, nothing that they do changes what it sees, unless they ask to join again.

Who may do what

| Who | May |
|-|-|
| A visitor | Create an account and sign in |
| Someone with no family | Start one, as its first parent, or ask to join one by its code |
| A player | See all of their family's game and days, mark their own days, set a feat on their turn, report their own tries, doubt someone else's claim, and leave |
| A parent | All that, and let people in, change roles, remove people, start and end games, and settle doubts |
| The site's staff and admins | Invite and disable accounts. That gives them nothing in any family |

## Other rules
- A day ends at midnight at home. A family picks its time zone when it's started, and that never changes.
- Free days are counted from the day after a feat is set. Saying nothing is a miss once the third has ended.
- A day counts even if the server was down, and nobody can lift a strike that came of that.
- Today can be marked, at any hour. Someone who marks every day gets no strike for silence and can't be skipped, so a parent can only remove them or end the game.
- Days can be marked up to 366 days ahead. A stretch or a roster that starts in the past, or runs beyond that, marks nothing.
- A marked day doesn't stop you from answering or setting a feat.
- Turns go in the order of the scoreboard, and each game begins one seat further round. A turn has no time limit, but a parent may skip it, with no wait, on a day that its player hasn't marked.
- The game only waits for someone who's away at their turn. They may set a feat or pass from where they are.
- The last player in wins, once their own feats are answered and their doubts settled. If those put them out too, nobody wins.
- A parent who is playing keeps their powers, even where those help them. They may call off a feat that they have yet to answer, skip the others' turns, or deal themselves in late.
- A feat's setter or a parent may call it off while someone is still trying it, unless it has given one of someone's five strikes. If nobody has answered it or taken a turn since, its setter goes again, unless they're out.
- Anyone in the family may doubt someone else's claim, and take their own doubt back. A claim in doubt is no strike, however long it waits.
- If a parent can't settle a doubt about their own claim, it waits, and its card says that another parent has to settle it. No reminder asks a parent to settle a doubt that they can't.
- Every ruling shows who made it.
- A parent who has left or was removed stops counting as another parent, even if they come back as a player. So does one who was made a player before the app began to save the day of that.
- A claim can be doubted until its player is out, or the game is ended, its winner leaves or the next one starts. So a doubt can put a win on hold.
- While only doubts stand between the last player in and the win, nobody else can end the game or remove them. That player may still leave, or end the game if they're a parent, and then nobody wins.
- A player may own up that their claim was a miss, unless a parent has already ruled on it.
- Once a player is out, the feats that they hadn't answered don't count. Nor do the doubts about their claims, so those don't stop them from calling off a feat.
- A parent may deal a latecomer in while two or more are still playing. They start with no strikes, and only answer later feats.
- Someone who leaves or is removed is out of that game for good, though a winner keeps the win. What they set and reported stays.
- A family sees someone who has left or was removed by the name that they had then, in its games, history and reminders. If they're let in again, it sees their current name everywhere. A parent sees the current name on a request to join. Someone who left before the app began to save those names goes by their current one.
- A person is in one family at a time. A parent can't change their own role, and the last parent can only leave if nobody else is left.
- If staff disable a family's only parent, nobody takes their place. The others can't settle a doubt, skip that parent's turn or start a game, though they can leave and start a new family.
- Anyone may create an account, and there's no limit on a family's players, feats or calls.
- Once everyone has left a family, its code stops working, and anyone who had asked to join is no longer waiting.
- Only parents see the family's code, and the email address of someone who asks to join.
- Reminders are off until you ask for them, and go off when you leave the family. One comes at 7 in the morning at home, on each unmarked day that a feat, a doubt or your turn is waiting for you.
