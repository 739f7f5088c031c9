# Volcano Relay Tree

A page for planning the radio network on Mount Kaldra, an invented volcano. Twenty instruments reach the observatory through eight repeaters, and as it's built, a dozen of them hang on one icy ridge. Rearrange the tree, and see which flanks go unwatched when a site fails.

    stet run --watch       # serves the page, and prints its address
    stet test --scripts    # needs Chromium, and Python for the scripts in test/
    stet prove
    stet release           # writes the site to site/dist

It has no server. It's written in Stet, whose pages are experimental, and it has only been tried in Chromium.

## Using it

- **Move a branch** by dragging it onto a repeater or the observatory, in the outline or on the drawing. The Site tab does the same with buttons, and shows the terrain toward each choice in Fig. 2.
- **Knock out** any sites, from their rows or the Site tab, to see what goes silent.
- **Weak points** ranks the repeaters by the coverage that their loss would cost, and suggests a move.
- **Compare** saves the working plan under a name, and sets it beside the others. Open "As built" there to start over, or "In the field" to start from the work that's been logged.
- **Procedure** has the numbered steps that are left to do in the field, each with its aim and who is offline. You can print or download them all, or see one on the drawing. The outline then marks that step's offline sites in place of the trial's, and keeps the plan's rows and loads.
- **The field log,** below the steps, records what the crew has done. Press Done on a step, or use "Log other work" for anything unplanned. "Take back" removes the last entry, and an entry's Remove button removes that one, wherever it is. The outline marks each antenna that doesn't yet point as planned, and the Site tab says where it really points.

## Its rules

- A move is allowed exactly when it makes no loop, has line of sight and overloads no link on the way home. A refusal names the obstacle and changes nothing.
- Trial failures never alter the plan. They aren't saved or undone, and they make no difference to which moves are allowed, to the ranking, to the Site tab's verdicts or to the procedure.
- During a trial, the Site tab's "Without it" gives what's left with that site and the trial's all down, and says that it counts the trial. It only ever says "falls" if the coverage would.
- A click or tap on a marker never changes the plan, in any size of window. The drawing holds still while a marker is pressed.
- The page opens at its top, and nothing done outside the outline scrolls the page to it. From 1100 pixels wide the outline has its own column, which scrolls to the selected row.
- A double click or tap on "Make this move" makes one move.
- Undo restores a whole branch in its former order, however many changes ago it moved.
- The *field network* is the network as built, after the log's entries in order. It never has a loop, a blocked link or an overloaded link.
- A move is logged exactly when it's allowed on the field network and really turns an antenna, whatever the plan or a trial says. A refusal names the obstacle, with the field network's figures, and changes nothing. An entry is taken back only after a yes.
- An entry is removed only after a yes, and a yes removes only the entry that was asked about. The later ones move up a number, and keep their order, their new parents and their dates. Each entry's From is where its site pointed just before it.
- Planning never changes the log. Logging, taking back and removing never change the plan, its history, the trial or a saved arrangement.
- There's always a procedure from the field network to the plan. Each step is allowed and lists exactly who's offline, and the last leaves exactly the plan's routes. It's empty when all the parents match, and its numbers go on from the log's.
- Done on the first step leaves all the others exactly as they were, even after a reload.
- Done, Take back or Remove does nothing, and says so, if another tab has since changed the log. If storage is full, the log stays as it was, and the page says so.
- The crew's sheet shows the whole plan, the remaining steps and what they start from, and nothing else, however the drawing is zoomed, and whether it's printed by the Procedure tab's button or by the browser, so long as no question or Help is open. A trial goes on afterward. Any other tab prints the drawing as it is on the screen.
- Open never replaces a plan that's kept nowhere else, unless you said yes to losing that plan. It asks when the working plan is the same as no listed arrangement, counting "As built" and "In the field". The same means the same parents and the same order of siblings. If the plan changes while it asks, a yes opens nothing.
- Damage inside one arrangement never costs another. One that can't be read, or that breaks a rule, is left out. If the text is too broken to tell them apart, none is listed.
- No save fails without a word. Each change to the plan or the arrangements that can't be stored brings the warning back, and there's only ever one. Planning goes on meanwhile.
- A failed save never leads a tab to erase another tab's stored work. The tab takes up whatever plan or arrangements another stores, with a notice if that costs unsaved changes.
- Saved work that can't be read is never left out without a notice, which says what couldn't be read, stays until it's dismissed and is never printed. The damaged text stays in the browser.
- Cancelling, dismissing a notice or showing a step never alters the plan or its history.

The brief left the rest to be invented.

- Instruments are leaves, so only a repeater or the observatory can be a parent.
- A branch that's dropped between two rows lands there, and one that's dropped on an instrument's row lands beside it. Otherwise it goes last among its new siblings. On the drawing, only a site that's in view takes a drop.
- A press on a marker becomes a drag once the pointer has moved more than 10 pixels. A press of "Make this move" within half a second of the last is ignored.
- A path has line of sight if no ground rises above the straight beam between its masts. The earth's curve and the Fresnel zone are left out, so don't plan a real network with this.
- A link of up to 8.0 km carries 160 kbit/s, one of up to 12.0 km carries 128, and a longer one 64. It may be filled exactly.
- A seismometer sends 16 kbit/s and gives 8% of the coverage, a tiltmeter 4 kbit/s and 4%, and a gas sensor 8 kbit/s and 2%.
- A flank is *watched* while a seismometer and an instrument of another kind report from it, *thin* with less, and *unwatched* with nothing.
- The procedure usually turns each antenna once. If eight attempts find no such order, it keeps some of your detours or undoes some of the crew's work, and marks those steps as temporary. It doesn't look for the order with the least time offline.
- Logging the first step's move as other work counts as Done. Any other entry has the procedure worked out afresh, and taking it back restores the steps.
- An entry can't be removed if, without it, a later one would make a loop, overload a link or turn nothing. The page then names the first such entry and its obstacle, and asks no question.
- Removing the last entry is the same as taking it back. Removing an earlier one has the procedure worked out afresh, unless that leaves the field network as it was.
- "Log other work" goes by the newest log, even if another tab has just changed it.
- An entry has the date on the device when it was logged, written as in 2027-03-01. The newest is listed first.
- "In the field" is listed while the log has entries, and can't be replaced or deleted. It has the order of "As built", with each logged site going last among its new siblings. An arrangement that was saved under that name, in capitals or not, gets a number, as in "In the field (2)".
- The Site tab's verdicts are about the plan. One that's under "Points here now" says so.
- In an arrangement's name, any run of ordinary white space counts as one space.
- The working plan, the saved arrangements and the log are kept in the browser, and shared by its tabs. Undo's history ends at a reload, or when another tab changes the plan.
- Unsaved changes to the plan are stored with its next change that has room, and unsaved arrangements with the next Save or Delete. The warning goes once both are stored.
- If another tab stores its arrangements first, this tab's unsaved ones are given up. The notice names each as lost, and names any whose deletion wasn't stored.
- If the stored working plan can't be read or breaks a rule, an open page keeps the plan that it has, and a new one starts from the network as built. The next save sets that text aside, under a key such as `kaldra.plan.unread`. An unreadable list is set aside in the same way, and a page that had read it before the damage then stores its arrangements again.
- A stored log that can't be read or breaks a rule is treated like such a plan: an open page keeps the log that it has until another tab stores one, a new one starts with none, and the next save sets the text aside. It costs no plan or arrangement.
- Arrangements can't be told apart if the list is cut short, or if the punctuation at the very edge of one is broken.
- A damaged arrangement stays in the stored list, and is reported at each load until you replace it by saving under its name. One named "In the field" is replaced as "In the field (2)". One whose name can't be read goes on being reported. If damage gives two the same name, the later is listed with a number, as in "Route A (2)".
- When storage is full, Open goes by what was really stored. So it asks even if the plan is listed, when saving that arrangement failed. Likewise "In the field" doesn't count while the stored log is damaged.

## Limits

Plans and the log live in this browser's ordinary storage alone, and there's no export.

- Clearing the site's data erases them, and resets even an open page, apart from a plan or a list that has unsaved changes.
- A browser that's killed can lose a minute of saves.
- Two tabs that save within milliseconds of each other can lose one of those saves.
- Damage that leaves another sound plan, log or name can't be noticed. Nor can another tab's changes to the log, if they leave it exactly as it was.
- While the stored log is damaged, logging in a new tab replaces the sound log that an open tab still shows. Only the damaged text is kept.
- A yes to Replace or Delete isn't checked against other tabs. Replace stores whatever the working plan has become, and either acts on the arrangement that has the name by then, with no notice.

There are a few others.

- A mistaken entry and its correction can't be removed while a later entry repeats that move. The later one has to go and be logged again, with a new date.
- Names can look alike, as "é" does in its two encodings. A zero-width space can make a blank name, or a second "As built".
- While a question or Help is open, the browser's Print gives that and not the sheet. A long sheet is printed with a scroll bar, which hides nothing.
- After a branch is dropped on one of its own instruments and refused, Fig. 2 shows a clear path from the site to itself.

The banner, both figures and the flanks need a window of about 1260 by 660 to be seen without scrolling.

## What's proved

Each rule holds whenever its code finishes. That it never hangs or crashes is only tested. The claims are in site/src/rules, unless a group says otherwise.

**Moves**

- No plan has a loop, a blocked link or an overloaded link, and its order lists every site once.
- A move succeeds exactly when it makes no loop, has line of sight and leaves every link on its way home within its limit, whatever is knocked out. It changes that site's parent and no other's.
- The moved branch lands just ahead of the sibling that's named, or else last. Apart from that, every hub keeps the same children in the same order.
- A refused move changes nothing: not the plan, the trial, or what Undo and Redo would do. The obstacle that it gives is really there, and an overload's figures are right.

**Undo and trials,** after any run of moves, refusals, trials, undos, redos, opened arrangements and changes by another tab (timeline.stet)

- Undo brings back the whole plan from before the latest change that's still in effect, with every site's parent and order. Redo brings back the plan that was last undone, until there's a new change. Each is offered exactly when it has a plan to bring back, and another tab's change leaves neither with any.
- Leaving the trials out of the run gives the same plan and the same history. Nothing but a trial changes which sites are knocked out. Knocking a site out or bringing it back changes that for no other, and ending a trial brings them all back.

**The field log**

- The field network is the network as built, after the entries in order. Whatever is logged, taken back, removed or read from storage, it has no loop, blocked link or overloaded link.
- The log takes an entry exactly when the move is allowed on the field network and names a new parent. A refusal changes nothing, and its reason and figures are true of the field network. Taking back removes the last entry and no other.
- Removing an entry drops that one alone. The earlier ones are untouched, and the later ones keep their order, their moves and their dates. It's refused only if a later entry would then be impossible or turn nothing, and the obstacle that's given is really there. That it names the first such entry is only tested.
- Logging the first step records the other steps with its entry. Removing an earlier entry forgets them exactly when that changes the network that they start from.
- "In the field" has the field network's parents. Its order is only tested.

**The procedure and coverage**

- For any log and any plan, each step is an allowed move from the field network, and the last one leaves exactly the plan's routes. There are no steps exactly when all the parents match, and the numbers go on from the log's. That every step really turns an antenna is only tested.
- While the log is empty, the steps are the ones saved with the plan, and reordering siblings leaves them as they were.
- Logging the first step leaves the other steps' moves as they were, unless the plan has then been reached. Their words, and that they outlast a reload, are only tested.
- A step's Offline line has the codes of exactly the site whose antenna is turned and those that send through it, once the earlier steps are done. No two sites share a code, and the step reroutes no site that it doesn't list.
- A site is silent exactly when it, or a site on its way home, is down. A flank is unwatched exactly when all its instruments are silent, and watched exactly when a seismometer and another kind report.
- The ranking has every repeater once, with the costliest first. A suggested move is allowed.

**When the page saves, and when it asks first**

These are in state/, app.stet and views/logbook.stet, and assume that a page runs as Stet's experimental model says. They say when the page asks for a save, which can still fail. Before a change, the page takes up any plan that another tab has stored, which is only tested. Four things are only tested for all of them: what's really written to the browser, that a check notices another tab's change, what a question says, and that a yes is then acted on.

- The page asks to save the working plan exactly when this tab changes it, so never for a refused move or a trial. Nothing else saves, apart from saving or deleting an arrangement, logging, taking back and removing an entry.
- One function does all the writing to the browser. It reports each write that fails, and claims success only if the text was written. That the report shows as a warning is only tested.
- Letting go of a marker tries a move only if the press had become a drag. Telling a drag from a click is only tested.
- The log is saved only after a move has been accepted, or after a yes and a check that found the log unchanged. That logging and Take back then save the right log, with no other entry missing, is only tested.
- Remove saves only after a yes about that very entry, and a check that found the log unchanged. It asks to save that log, less that entry. That each row's button asks about its own entry is only tested.
- The code that changes the plan, its history or the trial never saves the log. The code that logs, takes back or removes an entry never asks for such a change, or adds or removes an arrangement. That no button does both is only tested.
- Trying a move asks for that move and nothing more. Knocking a site out, bringing it back and ending a trial ask only for a change to the trial.
- Delete needs a yes, and Save needs a yes or a name that was found to be free. Looking the name up, and that only the name that was asked about is deleted or replaced, are only tested.
- Open replaces a plan only if that was found to be kept, or after a yes and a check that found it unchanged. Finding it among the stored arrangements is only tested.

**Saved plans**

- The record that's made of a plan rebuilds that same plan.
- Two plans count as the same exactly when every site has the same parent and the same children in the same order.
- Each stored arrangement that reads as a sound plan is listed, and each other one is kept as damaged, whatever state the rest are in. Cutting the stored list into arrangements, decoding each and keeping its name are only tested.
- Adding an arrangement to the list, or deleting one, removes none with another name, and deleting removes no damaged text. That the page stores the resulting list is only tested.

## What's only tested

- What those claims build on: the terrain, line of sight, links' limits, following a route and adding up its load, which flank a site is on, and the coverage figures. Moves, and the download's Offline lines, are also compared with slow models.
- That each gesture and button asks for the right thing, such as the sibling to land ahead of, and that the page keeps and draws the answer.
- The two refusals that come before there's a move to try: a drop on an instrument's marker, and one outside the observatory.
- The browser's storage: writing a plan's record there, reading it back, and hearing of another tab's change, at once or on waking. After every event in a page test, the plan that's shown is compared with the one that was last read, saved or found impossible to save. A released page doesn't check that.
- That a failed save never erases another tab's work, and the notices of what's lost. Two tabs move and save in drawn orders, with storage full half the time, and are compared with a model.
- Scrolling, double presses and "Without it". test/stillness.py also presses markers in seven sizes of window, with real scroll bars, and expects the drawing not to move.
- That damaged work gets a notice, and what that says. One test drops or changes every character of three stored arrangements in turn, and expects the other two to be read unless it broke an edge.
- That Open asks no more often than it should, and that Cancel, Dismiss and showing a step change nothing.
- That a move is suggested at all, and that a procedure usually has no needless steps. Those from the network as built are compared with a search of every order. From a tangled field network, the search sometimes misses an order that needs no temporary step.
- That Done on the first step is never refused, that Done checks for another tab's change, and what happens to the log when storage is full or damaged. Generated logs and plans are followed to the end, and stored and read back at each step.
- All that the page draws and says, including the outline's order and marks, the refusals' words, the antennas' aims and what fits on a screen. The tests read these back in Chromium.
- That the crew's sheet shows the plan alone. test/print.py also prints it to PDF with and without a trial, a zoom, a notice or a shown step, and expects the same pages.

Two rules are checked on every call. A procedure that's been shortened, or read from storage, is replayed before it's used. And a move is suggested only if it lowers the worst loss, or on a tie the next worst, and so on. Neither search is proved to find the best.

## The code

In site/src, rules/ has the rules, with no vars or views. Its session.stet holds the plan, its history and the trial, its field_log.stet holds the log and finds the steps that are left, its archive.stet reads the saved arrangements, and its proofs/ has the longer lemmas. art/ lays the terrain out as pen strokes, state/ has the page's vars, and views/ draws them.

Of Stet's parts it uses the look, tree_view, data_table, zoomable, undo, icons, tabs, dialog, toasts, tooltips and shortcuts. It leaves out these:

- panes, since the three columns have to restack on a phone and on paper.
- toasts for the storage warning alone, since a toast can't be kept single, or withdrawn once the work is stored, without a second button.
- menus and combobox, since a site has at most nine possible parents, and each one's verdict should stay in view. "Log other work" picks from two short lists, for which the browser's own selects do.

Dragging on the drawing is written by hand, since it picks a point on a map and not a place in a list.
