# Reviews

## 2027-01-08, at 12a7efd

I drove the built page in headless Chromium, and no other browser. I found two bugs that lose work, both after storage has been full, and two small ones. None is in the rules for moves, undo, the log or Remove.

### What I tried

- 540 random moves, Dones, logged moves, removals, take-backs and reloads across two tabs, and 69 tangled pairs of a log and a plan. The parents, entries, marks, steps and Offline lines all matched a separate model, which took only line of sight and the links' limits from the program's terrain.
- Double clicks, double taps and a held Enter on Done, and double taps on Remove. Each acted once.
- Undo after each way of moving, folded branches, moving by keys, and names with quotes, JSON, markup or emoji.
- Logs of up to 5,000 entries, a tangled one of 1,000, and 200 arrangements. Loading took at most 3 s, and anything else under 1 s.
- Sheets of 1 to 24 steps, printed to PDF on Letter and A4, both ways up. No step was lost.
- Damaged storage, really full storage, and another tab's changes while a question was up.

### Bugs, worst first

To fill storage, run this in the console. `delete localStorage.fill` makes room again.

    for (let s = "", n = 1 << 22; n; ) try { s = localStorage.fill = s + "x".repeat(n) } catch { n >>= 1 }

**1. After one failed save, a tab erases another tab's stored moves.**

- Input: open two tabs. In the first, move Raven Crag to Cinder Knob, fill storage, and move Far Tor to Old Beacon. Make room. In the second, move Moraine to Old Beacon and Pumice Bench to Mill Hill, which are both stored. In the first, move Quarry to Mill Hill.
- Right: those two moves are kept, or she's told that they'll go. README.md says that the tabs share the plan, and that saved work is never left out without a notice. Its limit on two tabs covers only saves within milliseconds.
- Seen: the first tab never shows the two moves, and its next move erases them from storage and from the second tab. Neither tab has a notice, and the second one's Undo is disabled.
- The list of arrangements also stops being shared. Fail to save "A" in the first tab, make room, and save "B" in the second. The first never lists "B". It then lists a new "C" but can't store it, though there's room. It does go on showing its warning.

**2. Once the storage warning has been dismissed, Save fails without a word.**

- Input: fill storage. In Compare, save "A", and dismiss "Your changes couldn't be saved on this device." Save "B", and reload.
- Right: the page says that "B" wasn't stored, or doesn't list it as saved. The warning that she dismissed was about earlier work.
- Seen: the name field clears and "B" is listed as usual, with no warning. After the reload it's gone, with no notice. Moves that are made after dismissing the plan's warning get no new one either.

**3. The browser's Print gives no sheet while a question is up.**

- Input: with steps left and an entry logged, press Remove in the Procedure tab, and print from the browser.
- Right: the crew's sheet, which README.md promises from the browser's Print too. The ticket says that the buttons aren't printed.
- Seen: a page with only the question and its two buttons, and then a blank page. With Help open, it prints Help and a blank page, which may be wanted.

**4. Fig. 2 calls a refused link from a site to itself clear.**

- Input: in the outline, drop Raven Crag on Lahar Gate (S4), one of its own instruments.
- Right: a real path, such as Raven Crag's present one.
- Seen: the move is rightly refused as a loop, but Fig. 2 draws 0.0 km of ground under "From Raven Crag to Raven Crag: clear, for up to 160 kbit/s".

### For the owner to decide

- **Some wrong entries can't be removed without losing a right one's date.** Log Moraine to Old Beacon by mistake, back to Rime Ridge to correct that, and later to Old Beacon for real. Entries 1 and 2 are each refused, since the next would turn nothing. So entry 3 has to go and be logged again, which the ticket set out to avoid.
- **A yes to Replace or Delete isn't checked against other tabs,** as one to Open or Remove is. While "Replace “A”…?" was up, another tab moved a branch, and the yes stored that other plan as "A". While "Delete “A”?" was up, another tab saved a new "A", and the yes deleted it. Neither gave a notice.
- **A sound log in an open tab can be lost to a new tab.** Cut the stored log short while one tab shows three entries, and log a move in a new tab. Both tabs warn of the damage, but the first then shows just the new entry. Only the damaged text is kept.
- **Names can look alike.** "é" as one character and as two makes two arrangements. A zero-width space makes a blank name, or a second "As built".
- **A long sheet is printed with a scroll bar** beside its steps, as with six on Letter. It hides nothing.

### What's called proved

I made six slips at once in a scratch copy, and all 137 claims were still proved. Logging dropped an entry with no yes, a yes to Delete deleted another name, Save emptied the list, a yes to Remove did nothing, and the saves of the plan and of the log each wrote an empty one. None of these is in the program. README.md now says that those parts are only tested.

## 2027-01-08, second review, at 17d7afe

The code is the same as above, so those four bugs stand. I looked where that review didn't: at the drawing, narrow windows and the page's figures, again in headless Chromium alone. Touch was emulated. I found one bug that spoils the drawing on phones, tablets and narrow windows, and a small one.

### What I tried

- 250 random drags on the drawing in a wide window, with random trials. The coverage, flanks, ranking, tip, Site tab's verdicts and Compare's losses and loads all matched a separate model. So did the aims and unwatched flanks of the 3,520 steps that were shown.
- Line of sight on all 244 paths, sampled 100 times more finely than the page does. No verdict changed.
- Clicks, taps and drags on the drawing, in windows from 390 to 1440 wide. Escape, Undo, Help and a second finger during a drag, and letting go outside the window.
- Undo's keys with the focus in various places, sorting Compare as a trial starts and ends, and an outline eight levels deep.
- Blocked storage, coming back by the browser's Back after another tab's changes, far time zones, locales with other calendars, and the print styles in dark mode.

### Bugs, worst first

**1. In a window under 1100 pixels wide, pressing a marker scrolls the page. Drags miss, and a plain click can move a branch.**

Each input starts from a first visit. The sizes are the viewport's.

- Input: at 390 by 800, scroll to the top, and drag R4 onto R5 on the drawing, as "Start here" says to.
- Right: Raven Crag moves to Cinder Knob, as it does at 1100 wide.
- Seen: as the finger lands, the page jumps 1,583 pixels down, to Raven Crag's row in the outline. The drawing is gone, nothing moves and nothing is said. The drag also failed at 844 by 390, 820 by 1100 and 1024 by 700, and with a mouse at 960 by 900 and 1099 by 800. It works on a second try, after scrolling back, while R4 is still selected.
- Input: at 960 by 1280, click the left half of R4's marker, 10 pixels from its middle. Hold the button for a tenth of a second, and don't move the mouse.
- Right: Raven Crag is selected, and the plan stays as it was.
- Seen: the drawing slides under the pointer, and Raven Crag is moved to Cinder Knob. That's stored, with no message, though Undo is offered. At 960 by 900, such a click on the middle of R3 gives "North Horn can't send to Goat Bluff", which she never asked for.
- The page also opens scrolled down to Rime Ridge's row. At 390 by 800 that's 1,107 pixels, so the first screen has no banner, drawing or flanks. There, Repoint, "Make this move", Open and Undo also jumped to the outline, by 500 to 1,600 pixels.

**2. A double click on "Make this move" makes a second move that she hasn't read.**

- Input: on a first visit, open Weak points. The tip is "Point Raven Crag at Goat Bluff". Double-click its button.
- Right: that one move, just as a double click on Done logs one step.
- Seen: Goat Bluff is also pointed at the observatory, which was the next tip. It happened with 60, 150 and 300 ms between the clicks. One Undo takes back only the second move.

### For the owner to decide

- **The Site tab's "Without it" ignores a trial, and doesn't say so.** Knock out Rime Ridge, which leaves 38%, and select Mill Hill. It says "Coverage falls to 74%". Press the Knock out button just above that, and the banner says 12%, while the tab still says 74%. The figure is right for the plan alone, but it reads as what that button will do.
