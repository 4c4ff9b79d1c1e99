#!/usr/bin/env python3
"""Races two tabs in real time, and measures how close their saves must be for one to be lost.

    stet build && SITE=site/tmp/site slow/race_tabs.py

Run it on an idle machine. It takes about three minutes."""
import os
import sys
import time

sys.path.insert(0, os.path.join(os.path.dirname(__file__), "..", "test"))
from chromium import Tab
from sheepfold import (
    SMALL, black_moss, button, click, nook_link, open_browser, open_on, own_hills, saved,
    with_copies,
)

# README.md promises about 4 ms: 2 of the page's own, and the browser's time to pass a save on. That
# part varies with the machine, so a run fails only well past it. A page that didn't wait to be idle
# lost saves that were 100 ms or more apart. Compare the gaps that are printed with the promise.
LIMIT_MS = 10

NOTE_SAVES = """{
  const setItem = Storage.prototype.setItem
  Storage.prototype.setItem = function (key, text) {
    if (key == "sheepfold") window.savedAt = performance.timeOrigin + performance.now()
    setItem.call(this, key, text)
  }
}"""


def gap_between_saves(tabs):
    for tab in tabs:
        tab.wait_for("window.savedAt")
    time.sleep(0.2)
    return abs(tabs[0].run("savedAt") - tabs[1].run("savedAt"))


def race_link_and_best(browser, start, delay, is_hidden):
    first = open_on(browser, start, NOTE_SAVES)
    second = Tab(browser, NOTE_SAVES, is_hidden)
    click(first, "Send the dog")
    second.begin_visit("/" + nook_link(SMALL))
    time.sleep(delay)
    first.run(f"{button('Skip ahead')}?.click()")
    gap, diary = gap_between_saves([first, second]), saved(first)
    first.close()
    second.close()
    return gap, "Little Nook" in own_hills(diary) and diary["entries"][0][1]["best_walls"] != []


def race_walls(browser, start, rounds):
    """One tab clears and restores Home Paddock's walls as the other does those of a copy."""
    tabs = [open_on(browser, start, NOTE_SAVES), Tab(browser, NOTE_SAVES).visit("/")]
    click(tabs[1], "Hills", "Moss 0")
    time.sleep(3)
    for number in range(rounds):
        name, moment = ("Clear", "Undo")[number % 2], time.time() * 1000 + 100
        for tab, at in zip(tabs, (moment + number % 41 - 10, moment + 10)):
            tab.start(f"savedAt = 0; setTimeout(() => {button(name)}.click(), {at} - Date.now())")
        gap, diary = gap_between_saves(tabs), saved(tabs[0])
        is_kept = all(bool(it["walls"]) == (name == "Undo") for _, it in diary["entries"][:2])
        yield gap, is_kept
        if not is_kept:
            for tab in tabs:
                tab.close()
            yield from race_walls(browser, start, rounds - number - 1)
            return
        for tab in tabs:
            tab.run("0")
    for tab in tabs:
        tab.close()


def report(name, races):
    lost = [gap for gap, is_kept in races if not is_kept]
    print(f"{name}: {len(lost)} of {len(races)} lost, at most {max(lost, default=0):.1f} ms apart")
    assert all(gap <= LIMIT_MS for gap in lost)


with open_browser() as browser:
    moss = black_moss(browser)
    for copies in (10, 29):
        report(f"a link and a best, {copies} hills", [
            race_link_and_best(browser, with_copies(moss, copies), tenths / 10, is_hidden)
            for tenths in range(1, 8) for is_hidden in (False, True)
        ])
    for copies in (1, 30):
        report(f"two walls, {copies} hills", list(race_walls(browser, with_copies(moss, copies), 82)))
