# Reviews

## January 9, 2027, at b27d62e

### Bugs
1. **A player's note on their try is cut off, and the page has no way to show the rest.**
   - Input: Mom sets a feat. Kit reports a match, with the note "Got it on my third go behind the shed, and Gran was watching. I had to use the big ball, because the tennis ball is lost." Mom opens the Game screen.
   - Right answer: she can read all of it. The app takes a note of up to 300 characters, and it's what the family goes by in doubting a claim, and a parent in ruling on it for good.
   - What it did: in Chromium, even 1920 pixels wide, the note ends "…and Gran was watching. I h…", so she never learns about the big ball. On a phone 390 wide, about ten characters show: "Third go, in the mess hall" is "Third go,…". Tapping or hovering shows no more. Notes are also cut off under "For you to settle", in History, and on their writer's own screen.
2. **On a small phone, the scoreboard cuts off the day that someone is next free.** This one is slight.
   - Input: on March 8, Dad has marked March 8 to 21 as Work. Open the Game screen 360 pixels wide.
   - Right answer: "At work, free Mar 22", since the date is the point of that line.
   - What it did: "At work, free M…". It fits at 390.

I found no wrong deadline, strike, turn or winner, no lost data, no leak between families and no panic.

### For the owner to decide
I saw each of these. NOTES.md or README.md allows the first six, and neither speaks of the rest.
- **A move from the middle of a swing can cost a strike.** On March 10, Dad's swing of March 8 to 21 can't be moved later from March 8, since that day has passed. Moving it 4 days later from March 10 frees March 10 to 13, even if he's still at the mine. A feat set on March 10 then strikes him on March 14. The form says only how many days moved. This bears on the open question in NOTES.md.
- **A parent can get round a doubt by removing people.** Mom may not settle her own claim, so she removes Dad, lets him back in, and rules that it stands. If she removes Kit too, she has won.
- **Someone who marks every day stops the game** once they hold five saved turns. Their turn can then be neither saved nor skipped.
- **An outage gives strikes that nobody can lift.** Four days down struck both players who had a feat to answer.
- **Setting the server's clock back past midnight undoes that night's strikes.**
- **Disabling a family's only parent leaves it stuck.** Someone who then enters its code is told to wait for a parent who can't sign in.
- **A stretch or a roster replaces an Exam day under it, with no warning.** That day is then Work, so a later move frees it, and it counts toward a deadline.
- **The last member to leave loses the family's history for good.** The dialog says that "a parent would have to let you back in", but there's none, and the code stops working.
- **A second tap can claim the wrong feat.** In "In line for you", the next row slides under the finger. Two taps on ✓ that were 0.6 s apart matched two feats, though at 0.3 s the second was dropped. A claim can only be undone by taking a strike.

### What I tried
I read all of the server and the page, and used scenes, the built server and Chromium at widths from 360 to 1920.
- **Moving a roster:** odd numbers and dates, a double click, Back, and eight copies of one call at once, and again after a kill. Pressing again after a lost reply and three days offline moved it only once.
- **Strangers:** a visitor, someone with no family and the admin, against a family's game and days. Inviting or withdrawing an account that's in use, and joining with an address that has been invited.
- **Odd input:** markup, emoji, control characters and invisible text in names or feats, old names for time zones, and devices in other languages and zones.
- **Change under way:** a feat that starts running while its note is being typed, or its dialog is open. Reminders through two mornings with the relay down, and a restart, which gave one mail each. Data saved by 52c0f46, from before the line, which kept its deadlines and answers.
- **Size:** with six players and 1,000 unanswered feats, a move took 11 ms and the board 22 ms. With no quotas, a stranger's game of 3,400 feats didn't slow another family's saves in a short try.

## January 9, 2027, a second review, at a162645

The code is the same as above, so that review's findings stand. This one looked where it didn't.

### Bugs
Both are slight.
1. **The search for a time zone finds nothing if there's a space before or after the word.**
   - Input: in "Start a family", type "Perth" under "Time zone at home", and then a space, as a phone's keyboard adds after a suggested word.
   - Right answer: Australia/Perth is still offered. Nobody can see the space, and a family can't be started without a zone.
   - What it did: Australia/Perth gave way to "No matches". "Brisbane " does the same, and " perth" also finds nothing.
2. **On a small phone, a player's name breaks in the middle beside "Doubt it" or "Own up".**
   - Input: Kit matches a feat, and Mom opens the Game screen 320 pixels wide.
   - Right answer: "Kit" on one line, as in the rows that have no button.
   - What it did: the name got 10 pixels, and read "K" above "it". At 360 it gets about 50, and "Christopher" is "Christo" above "pher".

I found no wrong deadline, strike, turn or winner, no lost data, no leak between families and no panic.

### For the owner to decide
I saw each of these. NOTES.md allows the first three, and neither it nor README.md speaks of the rest.
- **A parent who has lost can take the win away, alone.** Kit had won, with no strikes. Mom, who was out, doubted five of Kit's old claims and ruled each a miss. The game became "Everyone went out", and History lost Kit's win. A parent may settle a doubt that they raised, however old the claim.
- **One slip on "Make a parent" leaves an only parent's claim with nobody to settle it.** Mom makes Kit a parent, which takes one tap, and undoes it at once. Kit then doubts her claim on that day's feat. Its card says "Another parent has to settle it", though the family has none.
- **Removing the wrong person can't be undone for that game.** Once Kit is let back in, the scoreboard still says "Left the family", and Kit can't be dealt in.
- **A second tap can let a stranger in, or make the wrong child a parent.** The Family screen's rows slide under the finger, as the line's do, and neither button asks first. With two people waiting, two taps on "Let in" that were 0.6 s apart let in both. At up to 0.5 s the second tap was dropped. Two clicks on "Make a parent", 0.6 s apart, promoted two children.
- **Searching for "GMT+8" offers a zone that's 16 hours behind Perth.** Its one match is Etc/GMT+8, which is 8 hours behind UTC. A Perth family that picks it has its days end at 4 in the afternoon of the next day, and can never change that. The form doesn't show what time it is in the chosen zone.
- **Two members can have the same name, and then nothing tells them apart.** After Ava renamed herself Kit, the Family screen had two identical rows, each with its own Remove. A parent only sees an address while someone is waiting to be let in.

### What I tried
I read the server and the page, and used scenes, the built server, and Chromium with a mouse and by touch, at widths from 320 to 1200.
- **Accounts:** joining with a short password, a wrong code, a reload before the code, and an address that's taken. An invitation opened in someone else's browser, and then again. Two people on one device, a new password with another device open, and a session that ended during a 33-day swing, which kept the note being typed.
- **Forms and dialogs:** a reload in the middle of a roster, its limits, and picking players while someone joins. Skip, Pass, End and Own up while someone else got there first. A lost reply and a reload while holding a saved turn, and taps on days that arrived late or were made offline.
- **Time:** the strike's midnight as the clocks go forward in New York and Beirut, and at UTC+14. A real midnight in Sydney, with the Game and Days screens open.
- **Mail:** a real 7 in the morning, with a relay that refused ten of fourteen addresses, which didn't hold up the other four. Reminders also came back after a bounce, and after five days of refusals.
- **Running it:** a kill, a second server on the same data, a missing data folder, a log cut short, and ADMIN_EMAIL set to a member's address. `stet release` passed. I couldn't try its `--verify`, `stet deploy docker` or a backup, since this toolchain lacks the tools for them.
- **Size:** History with 25 games and 780 feats took 8 ms. A game of 300 feats drew in 1.3 s with the processor slowed four times.
