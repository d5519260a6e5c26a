# Reviews

## January 9, 2027, at b27d62e

### Bugs
1. **A player's note on their try is cut off, and the page has no way to show the rest.**
   - Input: Mom sets a feat. Kit reports a match, with the note "Got it on my third go behind the shed, and Gran was watching. I had to use the big ball, because the tennis ball is lost." Mom opens the Game screen.
   - Right answer: she can read all of it. The app takes a note of up to 300 characters, and it's what the family goes by in doubting a claim, and a parent in ruling on it for good.
   - What it did: in Chromium, even 1920 pixels wide, the note ends "…and Gran was watching. I h…", so she never learns about the big ball. On a phone 390 wide, about ten characters show: "Third go, in the mess hall" is "Third go,…". Tapping or hovering shows no more. Notes are also cut off under "For you to settle", in History, and on their writer's own screen.
2. **On a small phone, the scoreboard cuts off the day that someone is next free.** This one is slight.
   - Input: on March 8, Dad has marked March 8 to 21 as Work. Open the Game screen 360 pixels wide.
   - Right answer: "At work, free Mar 22", since the date is the point of that line.
   - What it did: "At work, free M…". It fits at 390.

I found no wrong deadline, strike, turn or winner, no lost data, no leak between families and no panic.

### For the owner to decide
I saw each of these. NOTES.md or README.md allows the first six, and neither speaks of the rest.
- **A move from the middle of a swing can cost a strike.** On March 10, Dad's swing of March 8 to 21 can't be moved later from March 8, since that day has passed. Moving it 4 days later from March 10 frees March 10 to 13, even if he's still at the mine. A feat set on March 10 then strikes him on March 14. The form says only how many days moved. This bears on the open question in NOTES.md.
- **A parent can get round a doubt by removing people.** Mom may not settle her own claim, so she removes Dad, lets him back in, and rules that it stands. If she removes Kit too, she has won.
- **Someone who marks every day stops the game** once they hold five saved turns. Their turn can then be neither saved nor skipped.
- **An outage gives strikes that nobody can lift.** Four days down struck both players who had a feat to answer.
- **Setting the server's clock back past midnight undoes that night's strikes.**
- **Disabling a family's only parent leaves it stuck.** Someone who then enters its code is told to wait for a parent who can't sign in.
- **A stretch or a roster replaces an Exam day under it, with no warning.** That day is then Work, so a later move frees it, and it counts toward a deadline.
- **The last member to leave loses the family's history for good.** The dialog says that "a parent would have to let you back in", but there's none, and the code stops working.
- **A second tap can claim the wrong feat.** In "In line for you", the next row slides under the finger. Two taps on ✓ that were 0.6 s apart matched two feats, though at 0.3 s the second was dropped. A claim can only be undone by taking a strike.

### What I tried
I read all of the server and the page, and used scenes, the built server and Chromium at widths from 360 to 1920.
- **Moving a roster:** odd numbers and dates, a double click, Back, and eight copies of one call at once, and again after a kill. Pressing again after a lost reply and three days offline moved it only once.
- **Strangers:** a visitor, someone with no family and the admin, against a family's game and days. Inviting or withdrawing an account that's in use, and joining with an address that has been invited.
- **Odd input:** markup, emoji, control characters and invisible text in names or feats, old names for time zones, and devices in other languages and zones.
- **Change under way:** a feat that starts running while its note is being typed, or its dialog is open. Reminders through two mornings with the relay down, and a restart, which gave one mail each. Data saved by 52c0f46, from before the line, which kept its deadlines and answers.
- **Size:** with six players and 1,000 unanswered feats, a move took 11 ms and the board 22 ms. With no quotas, a stranger's game of 3,400 feats didn't slow another family's saves in a short try.
