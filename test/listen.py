#!/usr/bin/env python3
"""Plays the built page in Chromium, and listens to what really reaches the speakers."""
import cmath
import os
import pathlib
import sys

sys.dont_write_bytecode = True
from support.chromium import control, find_chromium, open_tab, serve


def listen(tab, seconds, action=lambda: None):
    """What's heard from just before the action, until this long after it by the audio's clock."""
    start = tab.run("recording.samples.length")
    action()
    end = tab.run(f"recording.samples.length + Math.round({seconds} * recording.rate)")
    tab.wait_for(f"recording.samples.length >= {end}")
    return tab.run(f"recording.samples.slice({start}, {end})")


def peak(samples):
    return max(map(abs, samples))


def level_of(tab, note, samples):
    """The most of a MIDI note that's in any tenth of a second of the samples."""
    rate = tab.run("recording.rate")
    size = rate // 10
    turn = cmath.tau * 440 * 2 ** ((note - 69) / 12) / rate
    wave = [cmath.rect(2 / size, turn * i) for i in range(size)]
    starts = range(0, len(samples) - size + 1, size // 2)
    return max(abs(sum(map(complex.__mul__, wave, samples[at:at + size]))) for at in starts)


def expect_soon(tab, what, is_right):
    for _ in range(60):
        if is_right(listen(tab, 0.25)):
            return print("heard", what)
    sys.exit(f"never heard {what}")


def expect_silence(tab, when):
    # Knocks can be several ticks apart, so one quiet stretch isn't enough.
    expect_soon(tab, f"silence {when}", lambda it: peak(it) < 1e-4 and peak(listen(tab, 1)) < 1e-4)


def expect_beat(tab, what, action, is_right, undo=lambda: None, seconds=1):
    # The page drops a beat that a stalled machine has made late, so this has a few tries.
    for _ in range(4):
        was_right = is_right(listen(tab, seconds, action))
        undo()
        expect_silence(tab, f"after {what}")
        if was_right:
            return print("heard", what)
    sys.exit(f"never heard {what}")


def play(tab):
    tab.wait_for(control("Cistern"))
    tab.slide("Hot shower", 0)
    tab.slide("Cold shower", 0)
    assert tab.run("recording.contexts") == 0, "the sound started before any press"
    tab.click("Mute")
    tab.click("Mute")
    tab.wait_for("recording.samples.length > 0")
    expect_silence(tab, "while every tap is shut")

    # The cistern sings D4 at 50%, and only hisses at 100%.
    def has_d4(heard):
        c4, d4, e4 = (level_of(tab, note, heard) for note in (60, 62, 64))
        return d4 > 0.03 and max(c4, e4) < 0.01

    tab.slide("Cistern", 50)
    expect_soon(tab, "the cistern's D4", has_d4)
    tab.click("Mute")
    expect_silence(tab, "while it's muted")
    tab.click("Mute")
    expect_soon(tab, "the D4 again", has_d4)
    tab.slide("Cistern", 100)
    expect_soon(tab, "only a hiss", lambda heard: peak(heard) > 0.005 > level_of(tab, 62, heard))
    tab.slide("Cistern", 0)
    expect_silence(tab, "once the knocks have died out")

    # Snap on a shut tap lets no water run, so all that's heard is the tap's A3 and the elbow's E5.
    expect_beat(
        tab, "a snap and its clang", lambda: tab.click("Snap Cistern shut"),
        lambda heard: level_of(tab, 57, heard) > 0.05 and level_of(tab, 76, heard) > 0.03,
    )

    # The bidet's pipe is the chosen one. Its dead end thunks an A3 a second after the snap, which
    # on a bare pipe is under 0.04.
    tab.run(f"{control('Cushion')}.lastElementChild.click()")
    expect_beat(
        tab, "a loose pipe's thunk", lambda: tab.click("Snap Bucket shut"),
        lambda heard: level_of(tab, 57, heard[-tab.run("recording.rate"):]) > 0.05, seconds=1.6,
    )

    # This dribble scalds, but it's too little to sing or to knock, and hisses at under 0.005.
    expect_beat(
        tab, "a yelp", lambda: tab.slide("Hot shower", 2), lambda heard: peak(heard) > 0.1,
        undo=lambda: tab.slide("Hot shower", 0),
    )

    # A key that's held when the window loses the focus is let go. The bath's middle key sings E3.
    tab.call("Input.dispatchKeyEvent", type="keyDown", key="s", code="KeyS")
    expect_soon(tab, "a held key's E3", lambda heard: level_of(tab, 52, heard) > 0.03)
    tab.run("window.dispatchEvent(new Event('blur'))")
    expect_silence(tab, "once the window has lost the focus")
    assert tab.run("recording.contexts") == 1, "a later press started the sound again"


chromium = find_chromium()
if chromium is None:
    pathlib.Path(os.environ["SKIP_FILE"]).write_text("It needs Chromium.")
    sys.exit(0)

with open_tab(chromium) as tab, serve(os.environ["SITE"]) as address:
    recorder = (pathlib.Path(__file__).parent / "support/recorder.js").read_text()
    tab.call("Page.addScriptToEvaluateOnNewDocument", source=recorder)
    tab.call("Page.navigate", url=address)
    play(tab)
