#!/usr/bin/env python3
"""Plays the built page in Chromium, in the ways that a page test's keys, mouse and fingers can't."""
import contextlib
import os
import pathlib
import sys
import time

sys.dont_write_bytecode = True
from support.chromium import control, find_chromium, open_tab, serve

ALT = 1


@contextlib.contextmanager
def fresh_page(is_phone=False):
    with open_tab(chromium) as tab, serve(os.environ["SITE"]) as address:
        if is_phone:
            tab.call("Emulation.setDeviceMetricsOverride", width=390, height=844, deviceScaleFactor=1, mobile=True)
            tab.call("Emulation.setTouchEmulationEnabled", enabled=True)
        tab.call("Page.navigate", url=address)
        tab.wait_for(control("Cistern"))
        yield tab


def expect_basin(tab, state):
    tab.wait_for(f"document.querySelector('.tap-basin .state').textContent == '{state}'")


def press(tab, key, code, number, **more):
    tab.key("keyDown", key, code, windowsVirtualKeyCode=number, **more)
    tab.key("keyUp", key, code, windowsVirtualKeyCode=number)


def let_go_in_the_list(tab, open_list):
    """The open list takes the keyboard, so the page never hears that A has been let go."""
    tab.key("keyDown", "a")
    expect_basin(tab, "C6")
    open_list()
    tab.wait_for("document.querySelector('select:open')")
    tab.key("keyUp", "a")
    press(tab, "ArrowUp", "ArrowUp", 38)
    press(tab, "Enter", "Enter", 13, text="\r")
    tab.wait_for("!document.querySelector('select:open')")
    expect_basin(tab, "shut")
    for key, note in [("z", "G5"), ("a", "C6")]:
        tab.key("keyDown", key)
        expect_basin(tab, note)
        tab.key("keyUp", key)
        expect_basin(tab, "shut")


def lose_keys(tab):
    let_go_in_the_list(tab, lambda: tab.click("Pipe"))
    let_go_in_the_list(tab, lambda: press(tab, " ", "Space", 32, text=" "))
    let_go_in_the_list(tab, lambda: press(tab, "ArrowDown", "ArrowDown", 40, modifiers=ALT))
    let_go_in_the_list(tab, lambda: press(tab, "F4", "F4", 115))

    # Each of these takes the keyboard too, though not in a headless browser.
    for event in ["blur", "contextmenu", "dragstart"]:
        tab.key("keyDown", "a")
        expect_basin(tab, "C6")
        tab.run(f"document.body.dispatchEvent(new Event('{event}', {{bubbles: true}}))")
        expect_basin(tab, "shut")
    print("no key stayed held")


HAS_CHANGED = "Boolean(document.querySelector('.recording, .mark'))"


def press_button(tab, text):
    tab.run(f"[...document.querySelectorAll('button')].find(it => it.textContent == '{text}').click()")


def middle_of(tab, target):
    box = tab.run(f"document.querySelector('{target}').getBoundingClientRect().toJSON()")
    return box["x"] + box["width"] / 2, box["y"] + box["height"] / 2


def wait_for_drawing(tab):
    tab.run("new Promise(done => requestAnimationFrame(() => requestAnimationFrame(done)))")


def drag_right(tab, button, x, y):
    for kind, right in [("mousePressed", 0), ("mouseMoved", 30), ("mouseMoved", 60), ("mouseReleased", 60)]:
        tab.call("Input.dispatchMouseEvent", type=kind, x=x + right, y=y, button=button, clickCount=1)
    wait_for_drawing(tab)


def drag_with_middle_button(button, target):
    """The middle button changes nothing, though the same drag with the left one does."""
    with fresh_page() as tab:
        press_button(tab, button)
        middle = middle_of(tab, target)
        drag_right(tab, "middle", *middle)
        assert not tab.run(HAS_CHANGED), f"the middle button worked {target}"
        expect_basin(tab, "shut")
        drag_right(tab, "left", *middle)
        tab.wait_for(HAS_CHANGED)
        print("the middle button didn't work", target)


# Makes the page long, pins a control where a finger can find it, and notes whether each finger
# lands on a page that's still moving.
SET_UP_GLIDE = """(pinned => {
  document.body.style.paddingBottom = "50000px";
  document.querySelector(pinned).style.cssText = "position: fixed; top: 0; width: 370px; z-index: 9";
  let moved = -Infinity;
  addEventListener("scroll", () => moved = performance.now());
  addEventListener("scrollend", () => moved = -Infinity);
  addEventListener("pointerdown", () => window.wasGliding = performance.now() - moved < 100, true);
})"""


def touch(tab, kind, *point, **more):
    points = [dict(zip("xy", point))] if point else []
    tab.call("Input.dispatchTouchEvent", type=kind, touchPoints=points, **more)


def tap(tab, x, y):
    touch(tab, "touchStart", x, y)
    touch(tab, "touchEnd")
    wait_for_drawing(tab)


def flick(tab):
    start = time.time()
    touch(tab, "touchStart", 4, 830, timestamp=start)
    for step in range(1, 6):
        touch(tab, "touchMove", 4, 830 - 60 * step, timestamp=start + 0.015 * step)
    touch(tab, "touchEnd", timestamp=start + 0.08)
    time.sleep(0.15)


def stop_a_glide(button, pinned, target):
    """A tap that stops the page changes nothing, though the same tap does once the page is still."""
    for _ in range(5):
        with fresh_page(is_phone=True) as tab:
            press_button(tab, button)
            tab.run(f"{SET_UP_GLIDE}('{pinned}')")
            middle = middle_of(tab, target)
            flick(tab)
            tap(tab, *middle)
            if not tab.run("wasGliding"):
                continue
            assert not tab.run(HAS_CHANGED), f"stopping the page worked {target}"
            time.sleep(0.5)
            tap(tab, *middle)
            tab.wait_for(HAS_CHANGED)
            return print("stopping the page didn't work", target)
    skip("This machine is too busy to catch a page while it glides.")


def skip(reason):
    pathlib.Path(os.environ["SKIP_FILE"]).write_text(reason)
    sys.exit(0)


chromium = find_chromium()
if chromium is None:
    skip("It needs Chromium.")

with fresh_page() as tab:
    lose_keys(tab)
drag_with_middle_button("Record", ".tap-basin .handle")
drag_with_middle_button("Basin part", ".stave")
stop_a_glide("Record", ".cards", ".tap-card input")
stop_a_glide("Record", ".cards", ".tap-card button")
stop_a_glide("Record", ".scene", ".handle")
stop_a_glide("Basin part", ".roll", ".stave")
