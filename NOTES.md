# Notes

## Open questions
The brief is silent on these. Each says what the app does today.

- **Does the day on which a feat is set count as a free day?** No. Counting starts the next day, so a feat that's set at bedtime still gives three whole days.
- **Is saying nothing a miss?** Yes, once the third free day has ended.
- **Can today be marked?** Yes, since it hasn't passed, and people get called in to work. So someone could stall by marking each day as it comes, but the whole family sees it. The alternative is to lock a day as it begins.
- **May someone hold up a game by marking every day?** Yes. They then get no strike and their turn can't be skipped, so a parent can only remove them or end the game. A parent could instead be allowed to skip a turn after some weeks.
- **Whose midnight ends a day?** The one at home. A family picks its time zone when it's started, and that never changes, or a day that had passed could come back.
- **Does the game wait for someone who's away?** Only at their turn. The others go on setting feats until then, and the one who's away may set one or pass from where they are.
- **Who wins?** The last player in, once their own feats are answered and their doubts settled. If those put them out too, nobody wins. Otherwise being away while the others went out would be a way to win.
- **May a parent who is playing use their powers in their own favor?** Yes, as the family is trusted to notice. They can call off a feat that they have yet to match. They can skip the others' turns with no wait, or deal themselves in late with no strikes. The alternative is to need a second parent's consent, where there is one.
- **Does a day count if the server was down?** Yes, so an outage can cost someone a strike, and nobody can lift it. A parent could be allowed to.
- **What if staff disable a family's only parent?** The others can't settle a doubt, skip that parent's turn or start a game, and can only leave and start a new family. Someone else could instead be made a parent.
- **Is there a limit on what one family may use?** No, and anyone may create an account. A move takes longer as a game grows, and other families' saves wait for it: about 0.15 s with 40 players and 400 unanswered feats. A public server may want limits on players, feats or calls.

## Rules that must always hold
Days and deadlines
- Each person gets three free days to answer a feat, and a marked day never uses one up.
- Nobody marks or clears a day that has passed.
- Nobody changes someone else's days, not even a parent.
- Changing your days never makes you late on the spot, and never undoes a deadline that you missed.

Feats and strikes
- Only the player whose turn it is sets a feat, and its words never change afterward.
- A feat asks just the others who are still in. It gives a player at most one strike, and its setter none.
- Five strikes put a player out. The five earliest count, and on one day, those from the earlier feats.
- A feat, a report, a ruling, a leaving and the end of a game each date from the day that they happen.
- Only you report your own try, and only until your deadline.
- Only a parent settles a doubt. They only settle their own claim if nobody else in the family is a parent, or has been one on or after the day that the feat was set.
- Nobody calls off a feat while their own claim on it is in doubt.
- A parent can't get rid of a doubt about their own claim by changing a role or by calling off the feat.
- A miss is final, and so is a parent's ruling. A feat that has given a strike that counts isn't called off.
- The turn only moves when it's taken, passed, skipped or given back, or its player goes out.
- A winner only loses the win if one of their claims is ruled a miss, or they give it up themselves.
- Nothing in a game changes once a parent has ended it or started the next, or its winner has left the family.

Families
- Nobody outside a family sees its days, feats or answers. That includes the site's admin and someone who is waiting to be let in.
- Only a parent lets someone in, changes a role or removes someone else.
- Nobody joins a family without asking to.
- A family that has members has a parent.
- Once someone is out of a family, nothing that they do changes what it sees, unless they ask to join again.

Who may do what

| Who | May |
|-|-|
| A visitor | Create an account and sign in |
| Someone with no family | Start one, as its first parent, or ask to join one by its code |
| A player | See all of their family's game and days, mark their own days, set a feat on their turn, report their own tries, doubt someone else's claim, and leave |
| A parent | All that, and let people in, change roles, remove people, start and end games, and settle doubts |
| The site's staff and admins | Invite and disable accounts. That gives them nothing in any family |

## Other rules
- Days can be marked up to 366 days ahead. A stretch or a roster that starts in the past, or runs beyond that, marks nothing.
- A marked day doesn't stop you from answering or setting a feat.
- Turns go in the order of the scoreboard, and each game begins one seat further round. A turn has no time limit, but a parent may skip it on a day that its player hasn't marked.
- A feat's setter or a parent may call it off while someone is still trying it, unless it has given one of someone's five strikes. If nobody has answered it or taken a turn since, its setter goes again, unless they're out.
- Anyone in the family may doubt someone else's claim, and take their own doubt back. A claim in doubt is no strike, however long it waits.
- A doubt that a parent can't settle for themselves waits for another parent. Its card tells everyone who can't settle it so, and no reminder asks them to. Every ruling shows who made it.
- A parent who has left or was removed stops counting as another parent, even if they come back as a player. So does one who was made a player before the app began to save the day of that.
- A claim can be doubted until its player is out, or the game is ended, its winner leaves or the next one starts. So a doubt can put a win on hold.
- While only doubts stand between the last player in and the win, nobody else can end the game or remove them. That player may still leave, or end the game if they're a parent, and then nobody wins.
- A player may own up that their claim was a miss, unless a parent has already ruled on it.
- Once a player is out, the feats that they hadn't answered don't count. Nor do the doubts about their claims, so those don't stop them from calling off a feat.
- A parent may deal a latecomer in while two or more are still playing. They start with no strikes, and only answer later feats.
- Someone who leaves or is removed is out of that game for good, though a winner keeps the win. What they set and reported stays.
- A family sees someone who has left or was removed by the name that they had then, in its games, history and reminders. If they're let in again, it sees their current name everywhere. So does a parent, on their request to join. Someone who left before the app began to save those names goes by their current one.
- A person is in one family at a time. A parent can't change their own role, and the last parent can only leave if nobody else is left.
- Once everyone has left a family, its code stops working, and anyone who had asked to join is no longer waiting.
- Only parents see the family's code, and the email address of someone who asks to join.
- Reminders are off until you ask for them, and go off when you leave the family. One comes at 7 in the morning at home, on each unmarked day that a feat, a doubt or your turn is waiting for you.
