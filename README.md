# Volcano Relay Tree

A page for planning the radio network on Mount Kaldra, an invented volcano. Twenty instruments reach the observatory through eight repeaters, and as it's built, a dozen of them hang on one icy ridge. Rearrange the tree, and see which flanks go unwatched when a site fails.

    stet run --watch    # serves the page, and prints its address
    stet test           # page tests need Chromium
    stet prove
    stet release        # writes the site to site/dist

It has no server. It's written in Stet, whose pages are experimental, and it has only been tried in Chromium.

## Using it

- **Move a branch** by dragging it onto a repeater or the observatory, in the outline or on the drawing. The Site tab does the same with buttons, and shows the terrain toward each choice in Fig. 2.
- **Knock out** any sites, from their rows or the Site tab, to see what goes silent.
- **Weak points** ranks the repeaters by the coverage that their loss would cost, and suggests a move.
- **Compare** saves the working plan under a name, and sets it beside the others. Open "As built" there to start over.
- **Procedure** has the numbered steps for the field, each with its aim and who is offline. You can see a step on the drawing, and print or download them all.

## Its rules

- A move is allowed exactly when it makes no loop, has line of sight and overloads no link on the way home. A refusal names the obstacle and changes nothing.
- Trial failures never alter the plan. They aren't saved or undone, and they make no difference to which moves are allowed, to the ranking or to the procedure.
- Undo restores a whole branch in its former order.
- The crew's sheet shows the plan alone, whether it's printed by the Procedure tab's button or by the browser. A trial goes on afterward. Any other tab prints the drawing as it is on the screen.

The brief left the rest to be invented.

- Instruments are leaves, so only a repeater or the observatory can be a parent.
- A path has line of sight if no ground rises above the straight beam between its masts. The earth's curve and the Fresnel zone are left out, so don't plan a real network with this.
- A link of up to 8.0 km carries 160 kbit/s, one of up to 12.0 km carries 128, and a longer one 64. It may be filled exactly.
- A seismometer sends 16 kbit/s and gives 8% of the coverage, a tiltmeter 4 kbit/s and 4%, and a gas sensor 8 kbit/s and 2%.
- A flank is *watched* while a seismometer and an instrument of another kind report from it, *thin* with less, and *unwatched* with nothing.
- The procedure always starts from the network as built. It usually turns each antenna once. If it finds no such order, it keeps one of your detours and marks that step as temporary. It isn't always the shortest.
- The working plan and the saved arrangements are kept in the browser, and shared by its tabs. Undo's history ends at a reload, or when another tab changes the plan. A saved plan that breaks a rule is ignored.

## What's proved

These are claims in site/src/rules, and are about calls that return.

- No plan has a loop, a blocked link or an overloaded link, and its order lists every site once.
- A move succeeds exactly when it makes no loop, has line of sight and leaves every link on its way home within its limit. It changes that site's parent and no other's, and the other sites keep their order.
- A refused move leaves the plan as it was. The obstacle that's found is really there, and an overload's figures are right.
- Each step of a plan's procedure is an allowed move, and the last one leaves exactly the plan's routes.
- A site is silent exactly when it, or a site on its way home, is down. A flank is unwatched exactly when all its instruments are silent.
- The ranking has every repeater once, with the costliest first. A suggested move is allowed.
- The record that's saved for a plan rebuilds that same plan.

## What's only tested

- What those claims build on: the terrain, line of sight, links' limits, following a route and adding up its load, which flank a site is on, and the coverage figures. Moves are also compared with a slow model that checks the whole network.
- Undo, that trials leave the plan alone, and saving in the browser.
- That a suggested move helps, and that a procedure has no needless steps.
- All that the page draws and says, including the refusals' words and the antennas' aims, and every gesture. The tests read these back in Chromium.

## The code

In site/src, rules/ has the rules, with no vars or views. art/ lays the terrain out as pen strokes, state/ has the page's vars, and views/ draws them.

Of Stet's parts it uses the look, tree_view, data_table, zoomable, undo, icons, tabs, dialog, toasts, tooltips and shortcuts. It leaves out these:

- panes, since the three columns have to restack on a phone and on paper.
- menus and combobox, since a site has at most nine possible parents, and each one's verdict should stay in view.

Dragging on the drawing is written by hand, since it picks a point on a map and not a place in a list.
