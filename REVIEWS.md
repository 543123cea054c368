# Reviews

Bugs 1 to 3 below have since been fixed, as have the hidden player and the shaky tap. README.md has
the owner's answers to the other questions.

## 2027-01-08, at e3b2024

I drove the built page in Chromium, with real clicks, keys, pastes and taps.

- About 1,400 random steps in two tabs agreed with a model written for this review. They added,
  corrected, removed, renumbered, ticked, deleted, undid, redid and reloaded. It compared the
  possessions, totals, links, rows and signature in both tabs after each step.
- I also tried odd lines and new numbers, a save that was cut short, a killed browser, full storage,
  120 matches on a 360-pixel screen, and a match of 3,000 possessions. There, changing a number took
  about 6 s, and no other step took over 4 s.

I found no wrong count in the web, the rows or the season, and no break of the two rules for changing
a number.

### Bugs

**1. A numbered list that's indented with no-break spaces gains a player on every line.**

- Input: paste these into **Edit as text**, and save. `⍽` stands for U+00A0, which e-mail and web
  pages often use for indenting, and which looks like any other space.

      ⍽ 1. 4 8 10 shot
      ⍽ 2. 7 9 loss
      ⍽ 3. 6 8 6 goal

- Right answer: line 1 is refused with "Leave out the line's number", as it is when it's indented
  with plain spaces or a tab. README.md says that a line is refused if it starts like an item of a
  list, and the page takes U+00A0 for a space between shirts and after the period.
- What it did: it saved `1 4 8 10 shot`, `2 7 9 loss` and `3 6 8 6 goal`, with no warning. The match
  has 8 passes where 5 were played, and players 1, 2 and 3, who never had the ball.
- The entry field and a correction also read `⍽1. 4 8 shot` as `1 4 8 shot`. In the entry field, so
  does an indent of U+3000 or U+000B, and so do `> 1. 4 8 shot` and `- 1. 4 8 shot`.

**2. After one failed save, a tab never saves again if another tab saves.** It's rare, since the
site's storage has to fill up first.

- Input: the matches are Rovers and City, and two tabs show City. Fill the site's storage, and enter
  `3 4 5 s` in the first tab, which says that it couldn't be saved. Free the storage. In the second
  tab, open Rovers. In the first, enter `5 6 l` and `6 7 l`, dismiss the notice, and enter `8 9 g`.
- Right answer: there's room, so the possessions are saved, as all four are if the second tab does
  nothing. README.md also says that each tab shows what other tabs save.
- What it did: none of the four was saved. The notice didn't come back for `8 9 g`. A reload asked
  "Leave site?", and then all four were gone. The same happens if the second tab deletes Rovers, as
  a coach would to make room. Meanwhile the first tab shows nothing that the second saves.

### For the owner to decide

README.md gives each of these, or the rule that leads to it, but they could hurt a coach.

- **Changing a number can move other players.** In `12 14 15 16 17 shot`, with nobody dragged,
  changing 12 to 7 moves all of 14, 15, 16 and 17, and 14 crosses from the left side to the right.
  The ticket says "I don't want those rearranged". Should players who were never dragged stay put
  too?
- **It can hide a player.** Drag 9 to the right wing in a match with no 7, and change 14 to 7. The
  two stand on one spot, and the page doesn't say so.
- **It drops a half-made correction,** without asking, if that possession has the old number. The
  ticket says that a half-typed possession stays. Does that include a correction?
- **One pass between the two numbers refuses the whole change,** as with `7 14 loss` and 14 to 7.
  That keeps the totals, and the page names the possession. But if another child wore 7 while she
  wore 14, the coach has to give that child a spare number first, and the page doesn't suggest it.
- **A score or a time can still become shirts.** `1-0 4 8 shot` and `12,30 4 8 shot` are each read
  as four players, with no warning.

These also behave as README.md says, and the owner has already accepted them. Two tabs that pressed
Enter at the same instant lost one possession of the two, 20 times out of 20. A save that was cut
short was reported and kept, though the warning went at the next save. Emptying a match as text
didn't ask, and Undo brought it back.

### Small things

- A row's tooltip covers the buttons of the possession below it, and takes a click meant for them.
- If Escape is pressed over and over in an edited **Edit as text**, it stops closing "Discard your
  changes?" the second time that's asked. **Keep editing** still works, and nothing is lost.

## 2027-01-08, a second look, at e974b12

The code is as it was above, so those two bugs are still open. I drove the released page in Chromium,
and looked where that review didn't. Phones and their keyboards were only emulated.

- **The replay:** every instance of a small row played in order, with the right letters and ending,
  with and without reduced motion. Moving a player, adding a possession and a save in another tab
  didn't upset it.
- **Long lists:** scrolling showed each of 410 links and 814 instances, at six window sizes from 320
  to 1,400 pixels wide. Match by match had all of 260 matches.
- **Acting in the middle of something:** about 6,000 random clicks, taps, keys and resizes in two
  tabs, without waiting for a peel, a replay or a drag to end, raised no error. That run didn't check
  counts. Double clicks, double taps and a held Enter removed no extra possession.
- **Saving:** nothing was lost by ten kills of the browser just after a change, a clock set back a
  year, a frozen tab, the Back button, or names with quotes, emoji and control characters. Blocked
  storage was reported. A damaged save was kept, even twice running or with storage full.

I found one more bug, a rare one, and no wrong count of the possessions that were saved.

### Bug

**3. Two lines are joined into one possession if a keyboard inserts them.** The first line has to
lack its ending.

- Input: these two lines arrive in **Add a possession** as inserted text, and not as a paste. Then
  press Enter. I used Chromium's `Input.insertText`. A phone keyboard's clipboard or dictation can
  enter text in that way, but I had no real phone to confirm it on.

      4 8 10
      7 9 shot

- Right answer: "That's more than one line. Paste it into Edit as text.", which is what Ctrl+V gets
  for the same text. README.md keeps several lines for **Edit as text**, and SPEC.md says that a
  combination never stretches across two possessions.
- What it did: the field showed one line, and saved `4 8 10 7 9 shot` with no warning. That makes up
  a pass from 10 to 7, and credits the first line with the second's shot. A correction does the same.

### For the owner to decide

- **After a crash, a restored tab can be back in the previous match.** Start Rovers, and later start
  City and enter two possessions. Kill the browser, and restore its tabs (I marked the profile as
  closed cleanly, and used `--restore-last-session`). Nothing is lost, but the tab shows Rovers with
  no notice, and the next possession goes there. That happened in 8 of 9 kills within 12 s of
  starting City, and in none of 3 after 20 s or more. README.md only promises the right match after a
  reload or in a new tab. Should a restored tab get it too?
- **A spreadsheet's row numbers become players.** Paste `1⇥4 8 10⇥shot` and `2⇥7 9⇥loss`, where `⇥`
  is a tab, into **Edit as text**. They're saved as `1 4 8 10 shot` and `2 7 9 loss`, with no
  warning. README.md allows that, but it puts a false pass in every line. Should the page ask when
  the lines start with 1, 2, 3 and so on?
- **A tap that slides 5 pixels moves a player, and doesn't choose them.** That's on a 360-pixel
  screen, where 3 pixels still chooses. Choosing is the only way to **Change number**, so it's worth
  trying on a real phone.

### Small things

- The twentieth shirt outside 1 to 11 is put on top of number 5, as a season's borrowed shirts might
  be. With shirts 1 to 31 entered in order, 31 hides the 5, and a click there lands on 31.
- `x` is read as a loss, so `8 x` is saved as `8 loss`. Neither README.md nor the page mentions it.
