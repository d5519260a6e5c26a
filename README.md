# Match That While Away

A family game of matching each other's feats, with deadlines that count only the days each person is free to try. Players take turns to set something that they've just done. The others get three free days to match it, a miss is a strike, and five put you out. Everyone marks their work and exam days, by tapping a calendar or entering a roster, which they can move when the flights change. A parent settles doubtful claims. Play goes on while someone is away: their turns are saved for later, and only three feats run for them at a time. [NOTES.md](NOTES.md) has the full rules.

    stet run --watch    # serves it at http://127.0.0.1:8081, and prints each mail
    stet test           # these two need Node 22.15 or later, and some tests need Chromium

Create an account with the code that's printed, and start a family. The others create accounts and enter the code on your Family page, and you let them in. Each player needs an email address of their own. One server holds any number of families.

## What's proved
For any calendar and any game:
- A feat starts running for a player as soon as it's set and fewer than three earlier ones are running or in line. One from before there was a line starts on the day that it was set. So at most three run, apart from those.
- A feat has no deadline until it's running, and then it's the third unmarked day after it started. Silence only gives a strike once it has run for three whole free days.
- Changing today or later days, answering in time and calling off a feat today never make someone late on the spot. Nor do they undo or move a strike from a feat that stands.
- Moving a roster moves just the Work days on or after its date, all by the same amount, and counts them. It's refused just when there are none, one would land more than 366 days ahead, or a day that has passed would change, and then the calendar stays as it was. No Exam or Other day changes, and that one is also proved of what the route saves.
- A player gets a strike just for a miss, a claim that's ruled a miss, or silence past their deadline. A feat gives at most one, and its setter none. Five put a player out.
- A strike dates from the miss, the ruling or the day after the deadline, and the five earliest count. Calling off a feat that isn't among a player's five leaves them with as many strikes as before.
- While the game is being played it's always somebody's turn, and nobody who is in is passed over.
- Saved turns lapse just when their player is out, fewer than two are in, or the game is closed.
- The last player in wins once they have no feat to answer and no claim in doubt. Nobody else ever does.
- A game is scored from just its own seats, feats and answers, and its players' own days. No deadline passes for someone after they've left, or after the game is closed.

For every change that the server can save, including those by routes that are added later:
- **Days.** Nobody changes someone else's days, or a day that has passed. A family's time zone never changes.
- **Feats.** A feat is set by the player whose turn it is, and uses up that turn, or else by another player, and uses up one saved turn that hasn't lapsed. It dates from that day, joins the line, and asks just the others who are still in. It's never reworded. Only its setter or a parent calls it off, as of that day, and not once it has given a strike that counts, or while they're still in and their own claim on it is in doubt.
- **Reports.** Only you report your own try, and only by your deadline. A report is never reworded, and a miss or a ruling is final. Each dates from the day that it's made. A try only changes while its player is in and its feat stands.
- **Doubts.** Only someone else in the family doubts a claim, and only they take that back. Only a parent rules on a claim, only if it's in doubt, and not on their own if someone else in the family is a parent, or has been one since the day of the feat. The exception is owning up to a miss. The day that a parent is made a player is kept until they leave.
- **Turns.** The turn only moves on by one player, when its player ends it, a parent skips it on a day that they haven't marked, or someone in the family saves it for them on a day that they have. It only goes back to a setter who is still in, when the last turn's feat is called off unanswered. A latecomer doesn't take it.
- **Saved turns.** A game starts with none. A player gains one only when their turn is saved, or when the last turn's feat was from their saved turn and is called off unanswered. Until they lapse, one only goes by setting a feat with it, which leaves the turn where it is.
- **Seats.** Only a parent gives a seat, to a member who has none, and never in a game that's decided. Seats keep their order. Someone who leaves the family is out of its open game for good, and nobody else is marked as having left.
- **Games.** Only a parent starts a game, once the last is over. Only a parent closes one, or else its winner by leaving the family. It's closed as of that day, and its seats, feats and answers never change afterward.
- **Wins.** Once the last player in has no feat to answer, nobody else takes away their seat, or closes the game while one of their claims is in doubt.
- **Families.** Only a parent lets someone in, changes a role or the code, or removes someone else. Nobody joins without asking, and a family that has members keeps a parent. Only its members save its days, feats and answers. Nobody is told to wait unless a parent could let them in.
- **Leavers.** Someone's name is saved for their family as they leave it, and that copy changes at no other time. Looking up their name for that family gives the copy, until they're let in again.
- **Accounts.** Only staff set someone else's name, and only you turn your reminders on. A reminder is set for the next 7 in the morning at home, and ends when you leave the family.

Those rules are also checked as each change is saved, and none is only checked. That nobody holds more than five saved turns is checked on every save, by its type. The compiler checks that no change skips their proofs, and that days, feats and answers are only opened for a member of their family, or by the rules that judge a change.

## Where the proofs stop
- They take today's date at home as given. Working out the date and the time there is only tested, and the server's clock is trusted. Setting it back past midnight, even by a few minutes, reopens the day before and undoes that night's strikes for silence.
- They say what can't be saved, so a server that refused every move would keep them. That a fair move is accepted, and saves what was asked, is only tested.
- Each covers one change. That no run of changes ever takes a strike away, or makes someone late on the spot, follows from several of them, but isn't proved as one claim. Nor is it that a win is only lost by a ruling or by giving it up.
- They end at the score. Turning it into a board, a page or a mail is only tested, and so is the order of the feats, which the line takes as given.
- They cover calls that don't panic, take the store's word for how its tables work, and say nothing of rows that an earlier release saved.

## What's only tested
- Five people play months of random games beside a separate model, which keeps score day by day. Any of them tries any move in a game, or moves their roster, leaves, comes back, or changes a role or their name. The server has to allow just what the model does, show the same board, and offer just those moves. That's what checks that a winner who leaves keeps the win, and that a turn or a saved turn is given back when it should be. A third of the runs set feats faster than they're answered, so that the line fills.
- Feats from before there was a line, beside newer ones. The model has none of those.
- A winner keeps the win through random moves by everyone else, short of ruling a claim a miss.
- No reply tells an outsider, or someone who was removed, anything about a family's days or game. None tells a player the family's code, or who is asking to join. These tests don't compare mail or timing.
- No reply to a family changes when someone who was removed renames themselves, starts another family or marks days there. The compiler checks that the board, the history and the reminders don't call `account.name_of` for a current name, but not that they leave its table alone.
- The form passes on the date, the number of days and the direction that were entered. One press moves a roster once, through lost, late and repeated calls, a restart and a long outage, and a late copy of a refused move does nothing. That rests on Stet's own handling of a call that's sent again. Entering the same move a second time moves the roster again.
- Days can only be marked a year ahead, and a feat is only called off while someone is still trying it.
- The board of a 1,000-feat game is ready in time. The compiler checks that no feat's card scores the game again.
- Random requests cause no panic. That search is short, and seldom gets as far as an answer or a doubt.
- The pages and the reminder mails, including lost replies, people acting at once, crashes and restarts. Each race is tried in only about ten orders.

The access test can't replay starting a game, dealing in or settling a doubt as someone who may not. The proofs and the model cover those.

## The code
- src/line.stet works out when each feat starts running, src/calendar.stet the deadlines, and src/scoresheet.stet the strikes, turns and winner. Starts and strikes aren't saved, so none depends on a timer.
- src/roster.stet moves a roster.
- src/state.stet has the tables, and lists the rules in src/rules/. src/access.stet says who may see what, and src/referee.stet who may make which move.
- src/paper.tests is the model, and src/saved_games.tests plays the server against it.
- site/ is the page, which starts in site/src/app.stet. share/ has what both sides use.
- slow/long_game.py plays a game of 300 feats on the built server, and moves a year's roster. Run it by hand, after `stet build`.
- Run `stet accept` after changing a saved type.

The page uses Stet's look, dialogs, toasts, combobox, avatars, icons and data table. The month and the four-week chart are drawn by hand, since they're pictures of days, with no rows to sort or filter. The feats in line are the look's plain list, in a fixed order.

## Putting it online
Stet's pages are experimental, and `stet doc KNOWN.pages` lists their known bugs.

For a hosting service, run `stet release --verify --target x86_64-linux-gnu` and then `stet deploy docker`, which adds a Dockerfile and out/backup. Ship everything in out/, and give it these settings. `stet doc DEPLOY BACKUPS` has the rest.
- HOST=0.0.0.0 serves other machines, and PORT is 8080 by default. HOSTS lists the names that people call it by, separated by commas, such as notes.example.com or a router's nas.lan or nas.fritz.box. The server refuses any other, apart from an address or a local name such as localhost.
- STET_BEHIND_PROXY=https says that a proxy in front of it handles TLS. With no proxy, as on a local network, set it to `none`. Passwords and cookies then travel unencrypted.
- DATA is the folder that it saves in, which has to be on a disk that lasts. After the first start, set DATA_THERE=1, so that it won't start empty if that disk is missing. Back it up with `out/backup --from FOLDER --to NEW_FOLDER`, and never with cp.
- ADMIN_EMAIL and ADMIN_PASSWORD add an admin. Use an address that's yours, since its mail can reset the password. If no admin can sign in, a new address adds another.
- SMTP is the mail relay's HOST:PORT, and SMTP_LOGIN is user:password@HOST if it needs a login. MAIL_FROM is the sender's address, and SITE_URL is where a mail's links lead.

The server starts with no settings, but nobody can join until it can send mail. To try a built server on your own machine, set SMTP=log. An admin is optional: admins and staff invite and disable accounts at /people, and see nothing of any family. Any admin can demote or disable another.

Know these three things before you run a server:
- **An outage can cost someone a strike.** Days count while the server is down, and nobody can lift the strike, not even an admin.
- **Disabling a family's only parent leaves it stuck.** The others can't settle a doubt, skip that parent's turn or start a game. Until you enable the account again, their only way on is to leave and start a new family.
- **There are no quotas,** and anyone may create an account. A move takes longer as a game grows, and other families' saves wait for it: about 0.15 s with 40 players and 400 unanswered feats. For a public server, src/routes.stet says how to limit calls, and share/joining.stet can make it by invitation only.
