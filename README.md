# Match That While Away

A family game of matching each other's feats, with deadlines that count only the days each person is free to try. Players take turns to set something that they've just done. The others get three free days to match it, a miss is a strike, and five put you out. Everyone marks their work and exam days, by tapping a calendar or entering a roster, and a parent settles doubtful claims. [NOTES.md](NOTES.md) has the full rules.

    stet run --watch    # serves it at http://127.0.0.1:8081, and prints each mail
    stet test           # these two need Node 22.15 or later, and some tests need Chromium

Create an account with the code that's printed, and start a family. The others create accounts and enter the code on your Family page, and you let them in. Each player needs an email address of their own. One server holds any number of families.

## What's proved
For any calendar and any game:
- A deadline is the third unmarked day after the feat was set. Changing today or later days never makes someone late on the spot, or undoes being late.
- A player gets a strike just for a miss, a claim that's ruled a miss, or silence past their deadline. A feat gives at most one, and its setter none. Five put a player out.
- Nobody wins while another player is in, or while they have a feat to answer or a claim in doubt.

For every change that the server can save:
- Nobody changes someone else's days, or a day that has passed.
- Only you report your own try, and only by your deadline. A report is never reworded, and a miss or a ruling is final.
- Only a parent rules on a claim, and not on their own if there's another parent. The exception is owning up to a miss.
- A feat is set by the player whose turn it is, dates from that day, and is never reworded.
- Only a parent starts a game, lets someone in, changes a role or removes someone else.

The compiler also checks that days, feats and answers are only opened for a member of their family, or by the rules that judge a change.

## What's only tested
- Working out today's date at home and whose turn it is, and gathering a game's rows to be scored. The proofs above rely on those. Random games are played against a separate model that keeps score day by day.
- That allowed moves succeed, and who may pass, skip, doubt, or end a game.
- That no reply tells an outsider anything about a family's days or game.
- The pages and the reminder mails, including lost replies, people acting at once, crashes and restarts.

That a family always keeps a parent is checked on every change.

## The code
- src/calendar.stet works out deadlines, and src/scoresheet.stet the strikes, turns and winner. Strikes aren't saved, so none depends on a timer.
- src/state.stet has the tables, and lists the rules in src/rules/. src/access.stet says who may see what, and src/referee.stet who may make which move.
- site/ is the page, which starts in site/src/app.stet. share/ has what both sides use.
- slow/long_game.py plays a game of 300 feats on the built server. Run it by hand, after `stet build`.
- Run `stet accept` after changing a saved type.

The page uses Stet's look, dialogs, toasts, combobox, avatars, icons and data table. The month and the four-week chart are drawn by hand, since they're pictures of days, with no rows to sort or filter.

## Putting it online
Stet's pages are experimental, and `stet doc KNOWN.pages` lists their known bugs.

For a hosting service, run `stet release --verify --target x86_64-linux-gnu` and then `stet deploy docker`, which adds a Dockerfile and out/backup. Ship everything in out/, and give it these settings. `stet doc DEPLOY BACKUPS` has the rest.
- HOST=0.0.0.0 serves other machines, and PORT is 8080 by default. HOSTS lists the names that people call it by, separated by commas, such as notes.example.com or a router's nas.lan or nas.fritz.box. The server refuses any other, apart from an address or a local name such as localhost.
- STET_BEHIND_PROXY=https says that a proxy in front of it handles TLS. With no proxy, as on a local network, set it to `none`. Passwords and cookies then travel unencrypted.
- DATA is the folder that it saves in, which has to be on a disk that lasts. After the first start, set DATA_THERE=1, so that it won't start empty if that disk is missing. Back it up with `out/backup --from FOLDER --to NEW_FOLDER`, and never with cp.
- ADMIN_EMAIL and ADMIN_PASSWORD add an admin. Use an address that's yours, since its mail can reset the password. If no admin can sign in, a new address adds another.
- SMTP is the mail relay's HOST:PORT, and SMTP_LOGIN is user:password@HOST if it needs a login. MAIL_FROM is the sender's address, and SITE_URL is where a mail's links lead.

The server starts with no settings, but nobody can join until it can send mail. To try a built server on your own machine, set SMTP=log. An admin is optional: admins and staff invite and disable accounts at /people, and see nothing of any family. Any admin can demote or disable another.
