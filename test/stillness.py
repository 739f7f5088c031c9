#!/usr/bin/env python3
"""Presses markers on the built site, and expects the drawing to hold still until they're let go.

A page test's browser has no scroll bars, and scrolls to whatever a step points at. This one has
them, and keeps to the window's coordinates as a hand does.
"""
import itertools
import chromium

WINDOWS = [(390, 800), (960, 1280), (960, 1800), (1099, 800), (1100, 800), (1100, 640), (1280, 720)]

# What's shown first. A long step's banner, flanks and Fig. 2 all change when a marker is pressed.
SCENES = {"a first visit": [], "a step": ["Repoint to Old Beacon", "Procedure", "Show step 1"]}


def box(tab, selector):
    return tab.wait_for(f"document.querySelector({selector!r}).getBoundingClientRect().toJSON()")


def middle(tab, site):
    plate = box(tab, f"[data-marker={site}] .plate")
    return {"x": plate["x"] + plate["width"] / 2, "y": plate["y"] + plate["height"] / 2}


def settle(tab):
    frames = "new Promise(done => requestAnimationFrame(() => requestAnimationFrame(done)))"
    tab.call("Runtime.evaluate", expression=frames, awaitPromise=True)


def mouse(tab, action, spot):
    tab.call("Input.dispatchMouseEvent", type=action, button="left", clickCount=1, **spot)
    settle(tab)


def check(tab, window, scene, is_scrolled):
    size = {"width": window[0], "height": window[1], "deviceScaleFactor": 1, "mobile": False}
    tab.call("Emulation.setDeviceMetricsOverride", **size)
    tab.wait_for("localStorage.clear(), window.isOld = true, location.reload(), true")
    tab.wait_for("!window.isOld && !!document.querySelector('#drawing')")
    for name in SCENES[scene]:
        tab.click(name)

    # The observatory has no Fig. 2, so that goes at the first press and comes back at the second.
    for site in ["observatory", "cinder"]:
        # At the end of its scrolling, a box moves if anything in it gets shorter.
        top = box(tab, ".masthead")["bottom"] + 20
        distance = middle(tab, site)["y"] - top if is_scrolled else -5000
        scroller = "document.querySelector('.plates')" if window[0] >= 1100 else "window"
        tab.wait_for(f"{scroller}.scrollBy(0, {distance}), true")
        settle(tab)

        before, start = box(tab, "#drawing"), middle(tab, site)
        case = f"{site} at {window}, on {scene}, scrolled: {is_scrolled}"
        mouse(tab, "mousePressed", start)
        tab.wait_for(f"!!document.querySelector('[aria-selected=true] [data-row={site}]')")
        assert box(tab, "#drawing") == before, f"pressing {case} moves the drawing"
        for spot in [middle(tab, "goat"), middle(tab, "mill"), start]:
            mouse(tab, "mouseMoved", spot)
            assert box(tab, "#drawing") == before, f"dragging {case} moves the drawing"
        mouse(tab, "mouseReleased", start)


with chromium.open_page() as tab:
    tab.wait_for("!!document.querySelector('#drawing')")
    for case in itertools.product(WINDOWS, SCENES, [False, True]):
        check(tab, *case)
