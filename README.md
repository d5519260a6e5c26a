# Match That While Away

This is a game for a family that isn't always under one roof, such as one with a miner who works weeks away. Players take turns to set a feat that they've just done, like twenty catches against a wall, and the others try to match it. A miss is a strike, five strikes put you out, and a parent settles any claim that someone doubts.

Everyone marks their work and exam days ahead of time. You get three free days to answer each feat, and a marked day never uses one up, so each player has a deadline of their own.

## Play a first feat
Start the app from this folder, and wait until it says `Open http://127.0.0.1:8081`:

    stet run --watch

It prints each mail in the terminal instead of sending it. You'll play both Mom and Dad. A browser signs in one person at a time, so open that address in an ordinary window for Mom, and in a private window for Dad. The dates here are for a Monday, March 1, and yours will count from today.

1. As Mom, press **Create an account**. Enter `mom@example.com`, the name `Mom` and the password `twenty-catches`, and press **Join**. The terminal shows a mail with a code like `p38x-vd3g-bte8`. Copy that into **Code**, and press **Join** again.
2. Do the same as Dad, with `dad@example.com` and the name `Dad`.
3. As Mom, enter `The Kellys` as the **Family name**, keep the time zone that's suggested, and press **Start a family**. Open **Family** to see the family's code.
4. As Dad, enter that as the **Family code**, and press **Ask to join**. As Mom, press **Let in**, and then **Let them in**.
5. As Dad, open **Days**, and tap tomorrow and the day after to mark them as Work. If the month ends first, the arrow shows the next one.
6. As Mom, open **Game**, and press **Start the game**. Enter `20 catches` under **What did you do?**, and press **Match that!**
7. As Dad, open **Game**. It says "You have until the end of Sat, Mar 6." That's five days off, since his two work days don't count.
8. As Dad, open **Days**, mark the day after those two as well, and go back to **Game**. The deadline has moved, and it says "You have until the end of Sun, Mar 7."
9. As Dad, press **I matched it**, and then **Yes, I matched it**. Mom's window now shows "Matched", and it's Dad's turn to set a feat.

Play goes on while someone is away for longer. Only three feats run for you at a time, and the rest wait in *line* with no deadline. If your turn comes on a marked day, anyone can *save* it for you to spend later. A miner can enter a whole *roster*, which is a stretch of work days, called a *swing*, that repeats. The roster can be moved when the flights change. [NOTES.md](NOTES.md) has the rules that aren't given here.

## What's proved
The scoring is proved for any calendar and any game:
- A feat starts running for you once fewer than three earlier ones are running or in line, so at most three run at a time. The exception is a feat from before the app had a line, which runs from the day that it was set. Your deadline is your third unmarked day after a feat starts running.
- A strike comes just from a miss, a claim that's ruled a miss, or silence once your deadline has ended. It dates from the miss, the ruling or the day after the deadline. A feat gives you at most one, and its setter none. Your five earliest count, and put you out.
- Changing today or later days, answering in time and calling off a feat never make you late on the spot. Nor do they undo or move a strike, unless it's from the feat that was called off.
- While two or more are in an open game, the turn is with the next player round who is still in. Saved turns lapse just when their player is out, fewer than two are in, or the game is closed. The last player in wins once they have no feat to answer and no claim in doubt, and nobody else does.
- A game goes by just its own players, feats and answers, and each player's own days. No deadline passes after you've left, or the game is closed.
- Moving a roster shifts just the Work days on or after its date, and counts them. A move later from inside a swing fills the gap with Work, so clear that if you're really home. Exam and Other days never change. A move is refused whole just when there's nothing to move, a day would land more than 366 days ahead, or a day that has passed would change. It's also proved that the calendar which the server saves keeps its Exam and Other days, and has no free day in the gap.

These are proved of all that the server can save, even by routes that are added later. They're checked on every save too, as is the limit of five saved turns.
- **Days.** Nobody changes someone else's days, a day that has passed, or a family's time zone. A feat, a call-off, a report, a ruling and the end of a game each date from the day that they happen.
- **Feats.** A feat uses up your turn, or else one saved turn that hasn't lapsed. It joins the line, asks just the others who are still in, and is never reworded. Only its setter or a parent calls it off, and never once it has given a strike that counts, or while they're in and their own claim on it is in doubt.
- **Reports.** Only you report your own try, and only by your deadline. A report is never reworded, and a miss or a ruling is final. A try doesn't change once its player is out or its feat is called off.
- **Doubts.** Only someone else in the family doubts your claim, and only they take that back. You may own up to a miss, but otherwise only a parent rules, and only on a doubt. They don't settle their own while the family has another parent, or someone who was made a player on or after the day of the feat. One who has left no longer counts, even if they come back as a player.
- **Turns.** The turn only moves on when its player sets a feat, passes or goes out, a parent skips it on an unmarked day, or a member saves it on a marked one. A turn, saved or not, only goes back to a setter when the last turn's feat is called off unanswered. Nobody gains a saved turn in any other way, or loses one unless they spend it or it lapses.
- **Games.** Only a parent starts a game, once the last is over, or deals a member in, while two or more are playing. The order of play never changes, and leaving the family puts you out for good. Only a parent closes a game, or its winner by leaving, and then nothing in it changes. Once the last player in has no feat to answer, nobody else takes them out, or closes the game while one of their claims is in doubt.
- **Families.** Only a parent lets someone in, changes a role or the code, or removes someone else. Nobody joins without asking, a family with members keeps a parent, and only its members save its days, feats and answers. It keeps the name that you had as you left.
- **Accounts.** Only staff set someone else's name, and only you turn your reminders on. A reminder is set for the next 7 in the morning at home, and ends when you leave the family.

It's proved that a family's days, feats and answers are only opened for one of its members, or to check a save. Looking up a leaver gives the name that was kept, until they're let in again, and nobody is told to wait for a family with no parent.

It's proved that the page gets a yes to a question before it lets in, turns away, removes or deals in a person, or changes a role. So it does before it passes, skips or saves a turn, calls off a feat, reports a try, takes back or settles a doubt, or owns up, and before staff change or delete an account. What the question says isn't proved.

### Where the proofs stop
- They take the date, the time at home and who is signed in as given, so a disabled parent still counts as a parent. Setting the server's clock back past midnight reopens the day before, and undoes that night's strikes for silence.
- The rules about saving say what can't be saved. That a fair move is accepted, and saves what was asked, is only tested.
- Each covers one change. It follows, but isn't proved as one claim, that no run of changes takes a strike away, makes someone late on the spot, or costs a win without a ruling or the winner's own doing.
- They end at the score. Turning it into a board, a page or a mail is only tested, and that includes the deadlines that you see. So are working out the time at home, and putting the feats in the order that the line relies on.
- They cover calls that don't panic, take the store's word for how its tables work, and say nothing of rows that an earlier release saved.

## What's only tested
- Five people play months of random games beside a separate model. The server has to allow just what the model does, show the same board, and offer just those moves. That checks that a winner who leaves keeps the win, that a turn is given back when it should be, and that a feat is only called off while someone is trying it. Other tests cover feats from before there was a line, and random attempts to take a win away.
- No reply tells an outsider, or someone who was removed, about a family's days or game, or tells a player the code or who is asking to join. No reply to a family changes when someone who was removed renames themselves, starts another family or marks days there. These tests don't compare mail or timing. They can't replay starting a game, dealing in or settling a doubt as someone who may not, which the proofs and the model cover.
- One press moves a roster once, through lost, late and repeated calls and a restart. That rests on Stet's own handling of a call that's sent again.
- Two taps on one spot act on one person or feat, and a yes acts on the right one. At four widths from 320 to 1200 pixels, notes show whole and names have room, though the header, the four-week chart and a desktop's table of games shorten a long name.
- Days can only be marked a year ahead. The search offers every time zone but those whose names give their offset backward, such as Etc/GMT+8.
- The board of a 1,000-feat game is ready in time. Random requests cause no panic, but that search is short, and seldom gets as far as an answer or a doubt.
- The pages and the reminder mails are tested with lost replies, crashes and people acting at once. Each race is tried in only about ten orders.

## The code
[AGENTS.md](AGENTS.md) says where things are, and how to change them. `stet test` runs the tests, and `stet prove` the proofs. `stet run` and `stet test` need Node 22.15 or later, and some tests need Chromium.

The page uses Stet's look and parts, including its data table. The month and the four-week chart are drawn by hand, since they have no rows to sort or filter, and the feats in line are a plain list in a fixed order.

## Putting it online
Stet's pages are experimental, and `stet doc KNOWN.pages` lists their known bugs.

For a hosting service, run `stet release --verify --target x86_64-linux-gnu` and then `stet deploy docker`, which adds a Dockerfile and out/backup. Ship everything in out/, and give it these settings. `stet doc DEPLOY BACKUPS` has the rest.
- HOST=0.0.0.0 serves other machines, and PORT is 8080 by default. HOSTS lists the names that people call it by, separated by commas, such as notes.example.com or a router's nas.lan or nas.fritz.box. The server refuses any other, apart from an address or a local name such as localhost.
- STET_BEHIND_PROXY=https says that a proxy in front of it handles TLS. With no proxy, as on a local network, set it to `none`. Passwords and cookies then travel unencrypted.
- DATA is the folder that it saves in, which has to be on a disk that lasts. After the first start, set DATA_THERE=1, so that it won't start empty if that disk is missing. Back it up with `out/backup --from FOLDER --to NEW_FOLDER`, and never with cp.
- ADMIN_EMAIL and ADMIN_PASSWORD add an admin. Use an address that's yours, since its mail can reset the password. If no admin can sign in, a new address adds another.
- SMTP is the mail relay's HOST:PORT, and SMTP_LOGIN is user:password@HOST if it needs a login. MAIL_FROM is the sender's address, and SITE_URL is where a mail's links lead.

One server holds any number of families, and each player needs an email address of their own. The server starts with no settings, but nobody can join until it can send mail. To try a built server on your own machine, set SMTP=log. An admin is optional: admins and staff invite and disable accounts at /people, and see nothing of any family. Any admin can demote or disable another.

Know these three things before you run a server:
- **An outage can cost someone a strike.** Days count while the server is down, and nobody can lift the strike, not even an admin.
- **Disabling a family's only parent leaves it stuck.** The others can't settle a doubt, skip that parent's turn or start a game. Until you enable the account again, their only way on is to leave and start a new family.
- **There are no quotas,** and anyone may create an account. A move takes longer as a game grows, and other families' saves wait for it: about 0.15 s with 40 players and 400 unanswered feats. For a public server, src/routes.stet says how to limit calls, and share/joining.stet can make it by invitation only.
