#!/usr/bin/env python3
"""Prints the crew's sheet from the built site, with a trial, a notice or any control pressed.

A page test only sees a page that has settled. This sees what the browser would put on paper.
"""
import chromium

BANNER = "document.querySelector('.banner').textContent"
MARKS = "document.querySelectorAll('#drawing :is(.cross, .silent, .watch-unwatched)').length"

# All that can be pressed on the sheet's own parts of the screen, but Done, which takes a step off it.
CONTROLS = "document.querySelectorAll('.plates button, .steps button:not(.done)')"


def check(tab):
    for name in ["raven", "Repoint to Cinder Knob", "Procedure"]:
        tab.click(name)
    tab.wait_for("document.querySelectorAll('.steps li').length == 1")
    plain = tab.pdf()

    tab.click("Knock out Rime Ridge")
    trial_shows = f"{BANNER}.includes('Trial without Rime Ridge') && {MARKS} > 0"
    tab.wait_for(trial_shows)
    assert tab.pdf() == plain, "a trial changes what the browser's own Print gives"
    tab.wait_for(trial_shows)

    tab.wait_for(f"window.print = () => {{ window.printed = [{BANNER}, {MARKS}] }}, true")
    tab.click("Print")
    banner, marks = tab.wait_for("window.printed")
    assert "Every instrument reports." in banner and marks == 0, (banner, marks)
    tab.wait_for(trial_shows)

    for i, name in enumerate(tab.wait_for(f"[...{CONTROLS}].map(it => it.ariaLabel ?? it.textContent)")):
        tab.wait_for(f"{CONTROLS}[{i}].click(), true")
        assert tab.pdf() == plain, f"pressing {name!r} changes the sheet"

    tab.wait_for("localStorage['kaldra.shelf'] = 'not a list', location.reload(), true")
    tab.wait_for("document.querySelector('.toast')?.textContent.includes('whole list')")
    tab.click("Procedure")
    tab.wait_for("document.querySelectorAll('.steps li').length == 1")
    assert tab.pdf() == plain, "a notice changes the sheet"

    tab.click("Done with step 1")
    tab.wait_for("document.querySelectorAll('.entries tbody tr').length == 1")
    assert tab.pdf() != plain, "a step that's done is still on the sheet"


with chromium.open_page() as tab:
    check(tab)
