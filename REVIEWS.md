# Reviews

## 2027-01-08, at 12a7efd

I drove the built page in headless Chromium, and no other browser. I found two bugs that lose work, both after storage has been full, and two small ones. None is in the rules for moves, undo, the log or Remove.

### What I tried

- 540 random moves, Dones, logged moves, removals, take-backs and reloads across two tabs, and 69 tangled pairs of a log and a plan. The parents, entries, marks, steps and Offline lines all matched a separate model, which took only line of sight and the links' limits from the program's terrain.
- Double clicks, double taps and a held Enter on Done, and double taps on Remove. Each acted once.
- Undo after each way of moving, folded branches, moving by keys, and names with quotes, JSON, markup or emoji.
- Logs of up to 5,000 entries, a tangled one of 1,000, and 200 arrangements. Loading took at most 3 s, and anything else under 1 s.
- Sheets of 1 to 24 steps, printed to PDF on Letter and A4, both ways up. No step was lost.
- Damaged storage, really full storage, and another tab's changes while a question was up.

### Bugs, worst first

To fill storage, run this in the console. `delete localStorage.fill` makes room again.

    for (let s = "", n = 1 << 22; n; ) try { s = localStorage.fill = s + "x".repeat(n) } catch { n >>= 1 }

**1. After one failed save, a tab erases another tab's stored moves.**

- Input: open two tabs. In the first, move Raven Crag to Cinder Knob, fill storage, and move Far Tor to Old Beacon. Make room. In the second, move Moraine to Old Beacon and Pumice Bench to Mill Hill, which are both stored. In the first, move Quarry to Mill Hill.
- Right: those two moves are kept, or she's told that they'll go. README.md says that the tabs share the plan, and that saved work is never left out without a notice. Its limit on two tabs covers only saves within milliseconds.
- Seen: the first tab never shows the two moves, and its next move erases them from storage and from the second tab. Neither tab has a notice, and the second one's Undo is disabled.
- The list of arrangements also stops being shared. Fail to save "A" in the first tab, make room, and save "B" in the second. The first never lists "B". It then lists a new "C" but can't store it, though there's room. It does go on showing its warning.

**2. Once the storage warning has been dismissed, Save fails without a word.**

- Input: fill storage. In Compare, save "A", and dismiss "Your changes couldn't be saved on this device." Save "B", and reload.
- Right: the page says that "B" wasn't stored, or doesn't list it as saved. The warning that she dismissed was about earlier work.
- Seen: the name field clears and "B" is listed as usual, with no warning. After the reload it's gone, with no notice. Moves that are made after dismissing the plan's warning get no new one either.

**3. The browser's Print gives no sheet while a question is up.**

- Input: with steps left and an entry logged, press Remove in the Procedure tab, and print from the browser.
- Right: the crew's sheet, which README.md promises from the browser's Print too. The ticket says that the buttons aren't printed.
- Seen: a page with only the question and its two buttons, and then a blank page. With Help open, it prints Help and a blank page, which may be wanted.

**4. Fig. 2 calls a refused link from a site to itself clear.**

- Input: in the outline, drop Raven Crag on Lahar Gate (S4), one of its own instruments.
- Right: a real path, such as Raven Crag's present one.
- Seen: the move is rightly refused as a loop, but Fig. 2 draws 0.0 km of ground under "From Raven Crag to Raven Crag: clear, for up to 160 kbit/s".

### For the owner to decide

- **Some wrong entries can't be removed without losing a right one's date.** Log Moraine to Old Beacon by mistake, back to Rime Ridge to correct that, and later to Old Beacon for real. Entries 1 and 2 are each refused, since the next would turn nothing. So entry 3 has to go and be logged again, which the ticket set out to avoid.
- **A yes to Replace or Delete isn't checked against other tabs,** as one to Open or Remove is. While "Replace “A”…?" was up, another tab moved a branch, and the yes stored that other plan as "A". While "Delete “A”?" was up, another tab saved a new "A", and the yes deleted it. Neither gave a notice.
- **A sound log in an open tab can be lost to a new tab.** Cut the stored log short while one tab shows three entries, and log a move in a new tab. Both tabs warn of the damage, but the first then shows just the new entry. Only the damaged text is kept.
- **Names can look alike.** "é" as one character and as two makes two arrangements. A zero-width space makes a blank name, or a second "As built".
- **A long sheet is printed with a scroll bar** beside its steps, as with six on Letter. It hides nothing.

### What's called proved

I made six slips at once in a scratch copy, and all 137 claims were still proved. Logging dropped an entry with no yes, a yes to Delete deleted another name, Save emptied the list, a yes to Remove did nothing, and the saves of the plan and of the log each wrote an empty one. None of these is in the program. README.md now says that those parts are only tested.
