"""What the scripts share: some hills and folds, and ways to play and to read the save."""
import base64
import json
import os
import sys

from chromium import Browser, Tab, find_chromium


def walls(*rows):
    return [
        {"section": section, "at": {"x": x, "y": y}, "turns": turns, "is_flipped": is_flipped}
        for section, x, y, turns, is_flipped in rows
    ]


SMALL = [("corner", 3, 3, 0, True)]
WIDE = [("rod", 5, 1, 0, False), ("corner", 4, 4, 0, True), ("stub", 1, 4, 1, False)]
FIFTY_TWO = walls(("rod", 6, 3, 1, False), ("corner", 6, 7, 0, True), ("crook", 2, 7, 0, False))
MOSS_FOLD = walls(
    ("stub", 5, 7, 1, False), ("rod", 11, 5, 1, False), ("elbow", 12, 0, 1, False),
    ("crook", 17, 5, 3, True), ("dogleg", 4, 0, 0, False), ("anvil", 1, 0, 0, False),
    ("trough", 4, 10, 0, False), ("adder", 16, 10, 0, True), ("thorn", 0, 4, 1, True),
    ("corner", 16, 0, 2, False), ("stair", 13, 8, 0, False), ("swan", 6, 4, 1, False),
)


def nook_link(fold, title="Little Nook"):
    """The fragment of a link to Little Nook."""
    ground = "BQUFBQUAAA== BQMCAgAAAA== BQACAAAAAA== BQAAAAAAAA== BQAAAAAAAA== AAAAAAAAAA==".split()
    hill = {
        "title": title, "ground": ground, "ewes": [{"x": 2, "y": 2}],
        "sections": ["stub", "rod", "corner"], "walls": fold,
    }
    return "#hill=" + base64.urlsafe_b64encode(json.dumps(hill).encode()).decode().rstrip("=")


def open_browser():
    if not find_chromium():
        with open(os.environ["SKIP_FILE"], "w") as reason:
            reason.write("There's no Chromium.")
        sys.exit(0)
    return Browser(os.environ["SITE"])


def button(name):
    """An expression for the last button that has this name, or starts with it."""
    return f"""[...document.querySelectorAll("button")].findLast(
      it => (it.ariaLabel ?? it.textContent.trim()).startsWith({json.dumps(name)}))"""


def click(tab, *names):
    for name in names:
        tab.wait_for(button(name))
        tab.run(f"{button(name)}.click()")


def text_of(tab, selector):
    return tab.run(f"[...document.querySelectorAll('{selector}')].map(it => it.textContent)")


def saved(tab):
    return json.loads(tab.run("localStorage.sheepfold"))


def own_hills(diary):
    """The record of each of the player's hills, by its title."""
    return {place["made"][0]["title"]: entry for place, entry in diary["entries"] if "made" in place}


def open_on(browser, diary, script=None):
    tab = Tab(browser, script)
    tab.begin_visit("/icon.svg")
    tab.wait_for("location.pathname == '/icon.svg'")
    tab.run(f"localStorage.sheepfold = {json.dumps(json.dumps(diary))}")
    return tab.visit("/")


def black_moss(browser):
    """The plan of a copy of Black Moss, as the page makes it."""
    tab = open_on(browser, {"place": "black_moss", "entries": []})
    click(tab, "Hills", "Make a hill", "Start with a copy")
    tab.wait_for("localStorage.sheepfold.includes('draft')")
    plan = saved(tab)["draft"]["plan"]
    tab.close()
    return {**plan, "walls": MOSS_FOLD}


def with_copies(plan, count):
    """A save with that many played copies, and the fold of 52 standing on Home Paddock."""
    played = {"walls": plan["walls"], "best_walls": plan["walls"]}
    copies = [[{"made": [{**plan, "title": f"Moss {n}"}, 0]}, played] for n in range(count)]
    home = ["home_paddock", {"walls": FIFTY_TWO, "best_walls": []}]
    return {"place": "home_paddock", "entries": [home] + copies}
