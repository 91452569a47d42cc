#!/usr/bin/env python3
"""Plays the built page in Chromium, in the ways that a page test's keys and fingers can't."""
import contextlib
import os
import pathlib
import sys

sys.dont_write_bytecode = True
from support.chromium import control, find_chromium, open_tab, serve

ALT = 1


@contextlib.contextmanager
def fresh_page():
    with open_tab(chromium) as tab, serve(os.environ["SITE"]) as address:
        tab.call("Page.navigate", url=address)
        tab.wait_for(control("Cistern"))
        yield tab


def expect_basin(tab, state):
    tab.wait_for(f"document.querySelector('.tap-basin .state').textContent == '{state}'")


def press(tab, key, code, number, **more):
    tab.key("keyDown", key, code, windowsVirtualKeyCode=number, **more)
    tab.key("keyUp", key, code, windowsVirtualKeyCode=number)


def let_go_in_the_list(tab, open_list):
    """The open list takes the keyboard, so the page never hears that A has been let go."""
    tab.key("keyDown", "a")
    expect_basin(tab, "C6")
    open_list()
    tab.wait_for("document.querySelector('select:open')")
    tab.key("keyUp", "a")
    press(tab, "ArrowUp", "ArrowUp", 38)
    press(tab, "Enter", "Enter", 13, text="\r")
    tab.wait_for("!document.querySelector('select:open')")
    expect_basin(tab, "shut")
    for key, note in [("z", "G5"), ("a", "C6")]:
        tab.key("keyDown", key)
        expect_basin(tab, note)
        tab.key("keyUp", key)
        expect_basin(tab, "shut")


def lose_keys(tab):
    let_go_in_the_list(tab, lambda: tab.click("Pipe"))
    let_go_in_the_list(tab, lambda: press(tab, " ", "Space", 32, text=" "))
    let_go_in_the_list(tab, lambda: press(tab, "ArrowDown", "ArrowDown", 40, modifiers=ALT))
    let_go_in_the_list(tab, lambda: press(tab, "F4", "F4", 115))

    # Each of these takes the keyboard too, though not in a headless browser.
    for event in ["blur", "contextmenu", "dragstart"]:
        tab.key("keyDown", "a")
        expect_basin(tab, "C6")
        tab.run(f"document.body.dispatchEvent(new Event('{event}', {{bubbles: true}}))")
        expect_basin(tab, "shut")
    print("no key stayed held")


chromium = find_chromium()
if chromium is None:
    pathlib.Path(os.environ["SKIP_FILE"]).write_text("It needs Chromium.")
    sys.exit(0)

with fresh_page() as tab:
    lose_keys(tab)
