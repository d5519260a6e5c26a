# Match That While Away

A family game of matching each other's feats, with deadlines that count only the days each person is free to try. Players take turns to set something that they've just done. The others get three free days to match it, a miss is a strike, and five put you out. Everyone marks their work and exam days, by tapping a calendar or entering a roster, which they can move when the flights change. A parent settles doubtful claims. Play goes on while someone is away: their turns are saved for later, and only three feats run for them at a time. [NOTES.md](NOTES.md) has the full rules.

Moving a roster later from inside a swing lengthens that swing, so the gap that opens is Work too. If you really are home for that gap, you have to clear it.

    stet run --watch    # serves it at http://127.0.0.1:8081, and prints each mail
    stet test           # these two need Node 22.15 or later, and some tests need Chromium

Create an account with the code that's printed, and start a family. The others create accounts and enter the code on your Family page, and you let them in. Each player needs an email address of their own. One server holds any number of families.

## What's proved
How a game is scored, for any calendar and any game:
- **The line.** A feat starts running for you once it's set and fewer than three earlier ones are running or in line. So at most three run at a time. The exception is a feat from before the app had a line, which runs from the day that it was set.
- **Deadlines.** A feat has no deadline until it's running, and then it's your third unmarked day after it started. Silence only gives a strike once that day has ended.
- **Strikes.** You get a strike just for a miss, a claim that's ruled a miss, or silence past your deadline. A feat gives you at most one, and its setter none. Five put you out.
- **Which strikes count.** A strike dates from the miss, the ruling or the day after the deadline, and your five earliest count. Calling off any other feat leaves you with as many as before.
- **No surprises.** Changing today or later days, answering in time and calling off a feat never make you late on the spot. Nor do they undo or move a strike, unless it's from the feat that was called off.
- **Whose turn.** While two or more are in an open game, it's the turn of the next player round who is still in. Saved turns lapse just when their player is out, fewer than two are in, or the game is closed.
- **The winner.** The last player in wins once they have no feat to answer and no claim in doubt. Nobody else ever does.
- **What's scored.** A game goes by just its own players, feats and answers, and each player's own days. No deadline passes for you after you've left, or after the game is closed.

How a roster moves, for any calendar:
- A move takes just the Work days on or after its date, shifts them all by the same amount, and counts them.
- A move later from inside a swing also fills the gap that it opens with Work, apart from Exam and Other days. That it leaves no free day there is also proved of what the server saves.
- It's refused just when there are none, one would land more than 366 days ahead, or a day that has passed would change. The calendar then stays as it was.
- It never changes an Exam or Other day. That's also proved of what the server saves.

What the server can save, even by routes that are added later:
- **Days.** Nobody changes someone else's days, or a day that has passed. A family's time zone never changes.
- **Feats.** Setting a feat uses up your turn, or if it isn't yours, one saved turn that hasn't lapsed. The feat dates from that day, joins the line, and asks just the others who are still in. It's never reworded.
- **Call-offs.** Only its setter or a parent calls off a feat, as of that day, and never once it has given a strike that counts. Nobody who is still in does so while their own claim on it is in doubt.
- **Reports.** Only you report your own try, and only by your deadline. A report is never reworded, a miss or a ruling is final, and each dates from the day that it's made. Nothing about a try changes once its player is out or its feat is called off.
- **Doubts.** Only someone else in the family doubts your claim, and only they take that back. You may own up to a miss, but otherwise only a parent rules on a claim, and only if it's in doubt.
- **A parent's own claim.** A parent doesn't settle it while the family has another parent, or someone who was made a player on or after the day of the feat. But a parent who has left or been removed no longer counts, even if they come back as a player.
- **Turns.** The turn moves on when its player sets a feat, passes or goes out. Otherwise it only moves on if a parent skips it on a day that its player hasn't marked, or someone in the family saves it on a day that they have. It only goes back to a setter who is still in, when the last turn's feat is called off unanswered. Dealing in a latecomer doesn't move it.
- **Saved turns.** A game starts with none. You only gain one when your turn is saved, or when you spent one on the last turn's feat and that's called off unanswered. Until they lapse, you only lose one by setting a feat with it, which leaves the turn where it is.
- **Players.** Only a parent deals someone in, and only a member who isn't in that game, while two or more are still playing. The order of play never changes. Leaving the family puts you out of its open game for good, and nobody else is marked as having left.
- **Games.** Only a parent starts a game, once the last is over. Only a parent closes one, or else its winner by leaving the family. It's closed as of that day, and its players, feats and answers never change afterward.
- **Wins.** Once the last player in has no feat to answer, nobody else takes them out of the game, or closes it while one of their claims is in doubt.
- **Families.** Only a parent lets someone in, changes a role or the code, or removes someone else. Nobody joins without asking, and a family that has members keeps a parent. Only its members save its days, feats and answers.
- **Leavers.** Your name is saved for your family as you leave it, and that copy changes at no other time.
- **Accounts.** Only staff set someone else's name, and only you turn your reminders on. A reminder is set for the next 7 in the morning at home, and ends when you leave the family.

The server also checks those rules on every save, and the compiler checks that no change skips their proofs. That nobody holds more than five saved turns is checked on every save too.

What the server reads:
- A family's days, feats and answers are only opened for one of its members, or to check a save.
- Looking up a leaver's name for their family gives the saved copy, until they're let in again.
- Nobody is told to wait to join a family that has no parent.

What the page does:
- It asks a question, and gets a yes, before it lets someone in, turns them away, changes a role, removes them or deals them in. So it does before it passes, skips or saves a turn, calls off a feat, reports a try, takes back or settles a doubt, or owns up, and before staff change or delete an account. What the question says isn't proved, and that a yes acts on the right person or feat alone is only tested. A new kind of call has to be added to those claims by hand.

## Where the proofs stop
- They take the date and the time at home as given. Working out today's date, and when it's next 7 in the morning, is only tested. The server's clock is trusted: setting it back past midnight, even by a few minutes, reopens the day before and undoes that night's strikes for silence.
- They take Stet's word for who is signed in, and don't know when an account is disabled. So a parent who can't sign in still counts as a parent.
- The rules about saving say what can't be saved, so a server that refused every move would keep them. That a fair move is accepted, and saves what was asked, is only tested.
- Each covers one change. Three things follow from several of them together, but aren't proved as one claim: no run of changes takes a strike away, none makes someone late on the spot, and a win is only lost by a ruling or by giving it up.
- They end at the score. Turning it into a board, a page or a mail is only tested, and that includes the deadlines that you see. So is putting the feats in the order that they were set, which the line relies on.
- They cover calls that don't panic, take the store's word for how its tables work, and say nothing of rows that an earlier release saved.

## What's only tested
- Five people play months of random games beside a separate model, which keeps score day by day. Any of them tries any move in a game, or moves their roster, leaves, comes back, or changes a role or their name. The server has to allow just what the model does, show the same board, and offer just those moves. That's what checks that a winner who leaves keeps the win, and that a turn or a saved turn is given back when it should be. A third of the runs set feats faster than they're answered, so that the line fills.
- Feats from before there was a line, beside newer ones. The model has none of those.
- A winner keeps the win through random moves by everyone else, short of ruling a claim a miss.
- No reply tells an outsider, or someone who was removed, anything about a family's days or game. None tells a player the family's code, or who is asking to join. These tests don't compare mail or timing.
- No reply to a family changes when someone who was removed renames themselves, starts another family or marks days there. The compiler checks that the board, the history and the reminders don't call `account.name_of` for a current name, but not that they leave its table alone.
- The form passes on the date, the number of days and the direction that were entered. One press moves a roster once, through lost, late and repeated calls, a restart and a long outage, and a late copy of a refused move does nothing. That rests on Stet's own handling of a call that's sent again. Entering the same move a second time moves the roster again.
- Two taps on one spot, 0.6 or 2 seconds apart, act on one person or feat, on a phone and on a desktop.
- At 320, 360 and 1200 pixels wide, notes show whole and names have room. The header, the four-week chart and a desktop's table of games shorten a long name with an ellipsis.
- The search offers every time zone but those whose names give their offset backward, and the form shows the time in the chosen one.
- Days can only be marked a year ahead, and a feat is only called off while someone is still trying it.
- The board of a 1,000-feat game is ready in time. The compiler checks that no feat's card scores the game again.
- Random requests cause no panic. That search is short, and seldom gets as far as an answer or a doubt.
- The pages and the reminder mails, including lost replies, people acting at once, crashes and restarts. Each race is tried in only about ten orders.

The access test can't replay starting a game, dealing in or settling a doubt as someone who may not. The proofs and the model cover those.

## The code
- src/line.stet works out when each feat starts running, src/calendar.stet the deadlines, and src/scoresheet.stet the strikes, turns and winner. Starts and strikes aren't saved, so none depends on a timer.
- src/roster.stet moves a roster.
- src/state.stet has the tables, and lists the rules in src/rules/. src/access.stet says who may see what, and src/referee.stet who may make which move.
- src/paper.tests is the model, and src/random_games.tests plays the server against it.
- site/ is the page, which starts in site/src/app.stet. share/ has what both sides use.
- slow/long_game.py plays a game of 300 feats on the built server, and moves a year's roster. Run it by hand, after `stet build`.
- Run `stet accept` after changing a saved type.

The page uses Stet's look, dialogs, toasts, combobox, avatars, icons and data table. The month and the four-week chart are drawn by hand, since they're pictures of days, with no rows to sort or filter. The feats in line are the look's plain list, in a fixed order.

## Putting it online
Stet's pages are experimental, and `stet doc KNOWN.pages` lists their known bugs.

For a hosting service, run `stet release --verify --target x86_64-linux-gnu` and then `stet deploy docker`, which adds a Dockerfile and out/backup. Ship everything in out/, and give it these settings. `stet doc DEPLOY BACKUPS` has the rest.
- HOST=0.0.0.0 serves other machines, and PORT is 8080 by default. HOSTS lists the names that people call it by, separated by commas, such as notes.example.com or a router's nas.lan or nas.fritz.box. The server refuses any other, apart from an address or a local name such as localhost.
- STET_BEHIND_PROXY=https says that a proxy in front of it handles TLS. With no proxy, as on a local network, set it to `none`. Passwords and cookies then travel unencrypted.
- DATA is the folder that it saves in, which has to be on a disk that lasts. After the first start, set DATA_THERE=1, so that it won't start empty if that disk is missing. Back it up with `out/backup --from FOLDER --to NEW_FOLDER`, and never with cp.
- ADMIN_EMAIL and ADMIN_PASSWORD add an admin. Use an address that's yours, since its mail can reset the password. If no admin can sign in, a new address adds another.
- SMTP is the mail relay's HOST:PORT, and SMTP_LOGIN is user:password@HOST if it needs a login. MAIL_FROM is the sender's address, and SITE_URL is where a mail's links lead.

The server starts with no settings, but nobody can join until it can send mail. To try a built server on your own machine, set SMTP=log. An admin is optional: admins and staff invite and disable accounts at /people, and see nothing of any family. Any admin can demote or disable another.

Know these three things before you run a server:
- **An outage can cost someone a strike.** Days count while the server is down, and nobody can lift the strike, not even an admin.
- **Disabling a family's only parent leaves it stuck.** The others can't settle a doubt, skip that parent's turn or start a game. Until you enable the account again, their only way on is to leave and start a new family.
- **There are no quotas,** and anyone may create an account. A move takes longer as a game grows, and other families' saves wait for it: about 0.15 s with 40 players and 400 unanswered feats. For a public server, src/routes.stet says how to limit calls, and share/joining.stet can make it by invitation only.
