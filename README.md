# Volcano Relay Tree

This page is for planning the radio network on Mount Kaldra, an invented volcano. Twenty instruments reach the observatory through eight repeaters, and as it's built, a dozen of them hang on one icy ridge. You can see which flanks go unwatched when a site fails, rearrange the network so that less depends on any one site, and give the crew the steps for turning the antennas.

It has no server, and keeps your work in the browser. It's written in Stet, whose pages are experimental, and it has only been tried in Chromium.

## Running it

    stet run --watch       # serves the page, and prints its address
    stet test --scripts    # needs Chromium, and Python for the scripts in test/
    stet prove             # proves the claims
    stet release           # writes the site to site/dist

Open the address that the first command prints, and try this on your first visit.

1. The banner says that the weakest point is Rime Ridge. Press **Try losing it**. Coverage falls from 100% to 38%, and three flanks are unwatched.
2. Drag **Raven Crag** (R4) onto **Cinder Knob** (R5), in the outline or on the drawing. Its five instruments report again, and coverage rises to 64%.
3. Press **End the trial**. Coverage is back at 100%, and your move stays in the plan.
4. Open the **Procedure** tab. Its one step is "At Raven Crag, turn the antenna from North Horn to Cinder Knob." It gives the aim, and says that R4, S3, S4, T2, T3 and G2 are offline meanwhile.
5. Press **Done**, as you would when the crew has finished. The step becomes entry 1 of the field log, and there's nothing left to do.

You can knock out any sites from their rows in the outline. The four tabs do the rest.

- **Site** says what depends on the selected site, and where its antenna really points. It has buttons to move it or knock it out, and shows the terrain toward each possible parent in Fig. 2.
- **Weak points** ranks the repeaters by the coverage that their loss would cost, and suggests a move.
- **Compare** saves the working plan under a name, and sets it beside the others. Open "As built" there to start over, or "In the field" to start from the work that's been logged.
- **Procedure** lets you print or download the steps, or see one on the drawing. In the field log below them, "Log other work" records anything unplanned, "Take back" removes the last entry, and Remove removes any entry.

The *plan* is the network that you want. The *field network* is the one as built, after the log's entries in order, and the outline marks each antenna where the two differ. A *trial* is a set of sites that you've knocked out.

## Rules that must always hold

**Moves and Undo**

- A move is allowed exactly when it makes no loop, has line of sight and overloads no link on the way home. A refusal names the obstacle and changes nothing.
- Undo restores a whole branch in its former order, however many changes ago it moved.
- Clicking or tapping a marker in any size of window, cancelling, dismissing a notice and showing a step never alter the plan or its history.
- A double click or tap on "Make this move" makes one move.

**Trials**

- A trial never alters the plan. It isn't saved or undone, and it makes no difference to which moves are allowed, to the ranking, to the Site tab's verdicts or to the procedure.
- During a trial, the Site tab's "Without it" gives what's left with that site and the trial's all down, and says that it counts the trial. With or without a trial, it only says "falls" if the coverage would.

**The procedure**

- There's always a procedure from the field network to the plan. Each step is allowed and lists exactly who's offline, and the last leaves exactly the plan's routes. It's empty when all the parents match, and its numbers go on from the log's.
- Done on the first step leaves all the others exactly as they were, even after a reload.
- The crew's sheet shows the whole plan, the remaining steps and what they start from, and nothing else, however the drawing is zoomed. That holds for the Procedure tab's Print and for the browser's, so long as no question or Help is open. A trial goes on afterward.

**The field log**

- The field network never has a loop, a blocked link or an overloaded link.
- A move is logged exactly when it's allowed on the field network and really turns an antenna, whatever the plan or a trial says. A refusal names the obstacle, with the field network's figures, and changes nothing.
- An entry is taken back or removed only after a yes, and only the one that was asked about goes. The later ones move up a number, and keep their order, their new parents and their dates. Each entry's From is where its site pointed just before it.
- Planning never changes the log. Changing the log never changes the plan, its history, the trial or a saved arrangement.
- Done, Take back or Remove does nothing, and says so, if another tab has since changed the log.

**Keeping your work**

- Open never replaces a plan that's kept nowhere else, unless you said yes to losing that plan. If the plan changes while it asks, a yes opens nothing.
- No save fails without a word. Each change to the plan or the arrangements that can't be stored brings back the one warning, and planning goes on. If the log can't be stored, it stays as it was, and the page says so.
- A failed save never leads a tab to erase another tab's stored work. The tab takes up whatever plan or arrangements another stores, with a notice if that costs unsaved changes.
- Saved work that can't be read, or that breaks a rule, is *damaged*. It's never left out without a notice, which says what couldn't be read, stays until it's dismissed and is never printed. The damaged text stays in the browser.
- Damage inside one arrangement never costs another, and a damaged log costs no plan or arrangement.

**Keeping the page still**

- The drawing holds still while a marker is pressed.
- The page opens at its top, and nothing done outside the outline scrolls the page to it.

## The invented details

The brief left these to the builder.

**The mountain**

- Instruments are leaves, so only a repeater or the observatory can be a parent.
- A path has line of sight if no ground rises above the straight beam between its masts. The earth's curve and the Fresnel zone are left out, so don't plan a real network with this.
- A link of up to 8.0 km carries 160 kbit/s, one of up to 12.0 km carries 128, and a longer one 64. It may be filled exactly.
- A seismometer sends 16 kbit/s and gives 8% of the coverage, a tiltmeter 4 kbit/s and 4%, and a gas sensor 8 kbit/s and 2%.
- A flank is *watched* while a seismometer and an instrument of another kind report from it, *thin* with less, and *unwatched* with nothing.

**Moving a branch**

- A branch that's dropped between two rows lands there, and one that's dropped on an instrument's row lands beside it. Otherwise it goes last among its new siblings.
- On the drawing, a press becomes a drag once the pointer has moved more than 10 pixels, and only a site that's in view takes a drop.
- A press of "Make this move" within half a second of the last is ignored.
- The Site tab's verdicts are about the plan, and one that's under "Points here now" says so.
- From 1100 pixels wide, the outline has its own column, which scrolls to the selected row.

**The procedure and the log**

- The procedure usually turns each antenna once. If eight attempts find no such order, it keeps some of your detours or undoes some of the crew's work, and marks those steps as temporary. It doesn't look for the order with the least time offline.
- While a step is on the drawing, the outline marks that step's offline sites in place of the trial's, and keeps the plan's rows and loads.
- Any tab but Procedure prints the drawing as it is on the screen.
- "Log other work" goes by the newest log, even if another tab has just changed it. Logging the first step's move there counts as Done. Any other entry has the procedure worked out afresh.
- An entry has the date on the device when it was logged, written as in 2027-03-01. The newest is listed first.
- Taking back is the same as removing the last entry, and restores the steps. Removing an earlier one has the procedure worked out afresh, unless that leaves the field network as it was.
- An entry can't be removed if, without it, a later one would make a loop, overload a link or turn nothing. The page then names the first such entry and its obstacle, and asks no question.

**Arrangements**

- In a name, any run of ordinary white space counts as one space.
- "In the field" is listed while the log has entries, and can't be replaced or deleted. It has the order of "As built", with each logged site going last among its new siblings. An arrangement that was saved under that name, in capitals or not, is listed and replaced with a number, as in "In the field (2)", even if it's damaged.
- Open asks first unless a listed arrangement, counting "As built" and "In the field", has the working plan's parents and order of siblings. It goes by what's really stored, so an arrangement whose save failed doesn't count, and nor does "In the field" while the stored log is damaged.

**Other tabs, and full storage**

- The browser's tabs share the working plan, the arrangements and the log. Undo's history ends at a reload, or when another tab changes the plan.
- Unsaved changes to the plan are stored with its next change that has room, and unsaved arrangements with the next Save or Delete. The warning goes once both are stored.
- If another tab stores its arrangements first, this tab's unsaved ones are given up, and not merged. The notice names each as lost, and names any whose deletion wasn't stored.

**Damage**

- If the stored plan or log is damaged, an open page keeps the one that it has until another tab stores one. A new page starts from the network as built, or with no log.
- If the list of arrangements is cut short, or the punctuation at the very edge of one is broken, they can't be told apart, and none is listed. A page that had read them before the damage stores them again with its next save.
- The next save of such a plan, log or list sets the damaged text aside, under a key such as `kaldra.plan.unread`.
- A single damaged arrangement is left out of Compare, but stays in the stored list. It's reported at each load until you save another under its name, so one whose name can't be read goes on being reported.
- If damage gives two arrangements the same name, the later is listed with a number, as in "Route A (2)".

## Limits

Your work lives in this browser's ordinary storage alone, and there's no export.

- Clearing the site's data erases it, and resets even an open page, apart from a plan or a list that has unsaved changes.
- A browser that's killed can lose a minute of saves.
- Two tabs that save within milliseconds of each other can lose one of those saves.
- Damage that leaves another sound plan, log or name can't be noticed. Nor can another tab's changes to the log, if they leave it exactly as it was.
- While the stored log is damaged, logging in a new tab replaces the sound log that an open tab still shows. Only the damaged text is kept.
- A yes to Replace or Delete isn't checked against other tabs. Replace stores whatever the working plan has become, and either acts on the arrangement that has the name by then, with no notice.

The log and the names each have a limit.

- A mistaken entry and its correction can't be removed while a later entry repeats that move. The later one has to go and be logged again, with a new date.
- Names can look alike, as "é" does in its two encodings. A zero-width space can make a blank name, or a second "As built".

The rest are in what's shown or printed.

- The banner, both figures and the flanks need a window of about 1260 by 660 to be seen without scrolling.
- At 1100 by 800, the drawing resizes slightly after a marker is let go. A window that's 600 wide and has a scroll bar overflows sideways by 6 pixels.
- After a branch is dropped on one of its own instruments and refused, Fig. 2 shows a clear path from the site to itself.
- While a question or Help is open, the browser's Print gives that and not the sheet. A long sheet is printed with a scroll bar, which hides nothing.

## What's proved, and what's only tested

What's listed here is proved for every input, whenever its code finishes. All else is only tested, including that the code never hangs or crashes. The claims are in site/src/rules, apart from the last group's.

**Moves and coverage**

- No plan has a loop, a blocked link or an overloaded link, and its order lists every site once.
- A move succeeds exactly when the rule above allows it, whatever is knocked out, and changes only that site's parent. The branch lands just ahead of the sibling that's named, or else last, and all other siblings keep their order.
- A refused move changes nothing. Its obstacle is really there, and an overload's figures are right.
- A site is silent exactly when it, or a site on its way home, is down. A flank is watched or unwatched exactly as described above.
- The ranking has every repeater once, with the costliest first. A suggested move is allowed.

These build on things that are only tested: the terrain, line of sight, links' limits, following a route and adding up its load, which flank a site is on, and the coverage figures. Moves are also compared with a slow model. A suggestion is checked on every call to lower the worst loss, or on a tie the next worst, and so on. That there is one at all is only tested, and it isn't proved to be the best.

**Undo and trials**

- After any run of events, Undo brings back the whole plan from before the latest change that's still in effect. Redo brings back the plan that was last undone, until there's a new change. Each is offered exactly when it has a plan to bring back, and another tab's change leaves neither with any.
- Leaving the trials out of a run gives the same plan and history. Nothing but a trial changes which sites are knocked out. Knocking one out or bringing it back changes that for no other, and ending a trial brings them all back.

**The procedure**

- For any log and any plan, each step is an allowed move from the field network, and the last leaves exactly the plan's routes. There are no steps exactly when all the parents match, and the numbers go on from the log's.
- While the log is empty, the steps are the ones saved with the plan, and reordering siblings leaves them as they were.
- Logging the first step leaves the other steps' moves as they were, unless the plan has then been reached. They're recorded with its entry, and removing an earlier entry forgets them exactly when that changes the network that they start from.
- A step's Offline line has the codes of exactly the site that's turned and those that then send through it. No two sites share a code, and the step reroutes no site that it doesn't list.

It's only tested that every step really turns an antenna, that Done on the first is never refused, and that the steps and their words outlast a reload. A procedure that's been shortened, or read from storage, is checked on every call by replaying it. It isn't proved to be the shortest, and from a tangled field network it sometimes has a needless temporary step.

**The field log**

- The field network is the one as built, after the entries in order, and "In the field" has its parents. It never has a loop, a blocked link or an overloaded link.
- The log takes an entry exactly when the move is allowed on the field network and names a new parent. A refusal changes nothing, and its reason and figures are true.
- Removing an entry drops that one alone, and the others keep their order, moves and dates. It's refused only if a later entry would really be impossible or turn nothing, for the reason that's given. So the last can always be taken back.

That a refusal names the first such entry is only tested, and so is the order of "In the field".

**Saved plans**

- The record that's made of a plan rebuilds that same plan. Two plans count as the same exactly when all their parents and orders of siblings match.
- Each stored arrangement that reads as a sound plan is listed, and each other one is kept as damaged.
- Adding or deleting an arrangement removes none with another name, and deleting removes no damaged text.

Cutting the stored list into arrangements, decoding each and keeping its name are only tested.

**When the page saves, and when it asks first**

These claims are in app.stet, state/ and views/, and assume that a page runs as Stet's experimental model says.

- The page asks to save the working plan exactly when this tab changes it, so never for a refused move or a trial. Nothing else saves, apart from changes to the arrangements and the log.
- One function does all the writing. It reports each write that fails, and claims success only if the text was written.
- Trying a move asks for that move alone, and letting go of a marker tries one only after a drag. Knocking a site out, bringing it back and ending a trial ask only for a change to the trial.
- Logging saves only after the move has been accepted. Take back and Remove save only after a yes about that very entry, and a check that found the log unchanged. They ask to save that log, less that entry.
- The code that changes the plan, its history or the trial never saves the log. The code that changes the log never asks for such a change, or adds or removes an arrangement.
- Delete needs a yes, and Save needs a yes or a name that was found to be free.
- Open replaces a plan only if that was found to be kept, or after a yes and a check that found it unchanged.

The rest of the page is only tested, in Chromium.

- Tests check that each gesture and button asks for the right thing and nothing more, such as the right sibling, entry or name. That includes telling a click from a drag, double presses, and the refusals of a drop on an instrument's marker or outside the observatory.
- They check what each question says, that it's asked only when needed, and that the answer is acted on. That includes looking up a name, and finding a plan among the stored arrangements.
- They check what's really written to the browser and read back, that a tab notices another's change, and all that happens when storage is full or damaged. In tests alone, the plan that's shown is compared after every event with the one that the tab last read, wrote or failed to write.
- They read back what the page draws and says, what fits on a screen, and the example above. test/stillness.py presses markers in seven sizes of window, and test/print.py prints the crew's sheet to PDF.

## The code

The code is in site/src, with each test beside its subject.

- **rules/** has the rules, with no vars or views. session.stet holds the plan, its history and the trial, field_log.stet holds the log and finds the steps that are left, and archive.stet reads the saved arrangements. proofs/ has the longer lemmas.
- **state/** has the page's vars. desk.stet, shelf.stet and field.stet keep the plan, the arrangements and the log in the browser, and store.stet has what they share.
- **views/** draws the page. stillness.css has all the rules that keep it from jumping, and the files named `*helpers.tests` have the page tests' helpers.
- **art/** lays the terrain out as pen strokes.

Of Stet's parts, the page uses the look, tree_view, data_table, zoomable, undo, icons, tabs, dialog, toasts, tooltips and shortcuts. It leaves out some that might seem to fit.

- It doesn't use panes, since the three columns have to restack on a phone and on paper.
- The storage warning isn't a toast, since a toast can't be kept single, or withdrawn once the work is stored, without a second button.
- It has no menus or combobox, since a site has at most nine possible parents, and each one's verdict should stay in view. "Log other work" picks from two short lists, for which the browser's own selects do.
- Dragging on the drawing is written by hand, since it picks a point on a map and not a place in a list.
