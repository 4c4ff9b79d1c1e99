#!/usr/bin/env python3
"""Two tabs that save at once. A busy tab sees storage as it was when its work began, and only real
tabs show that, since a page test's tabs take turns."""
import json
import time

from chromium import SLOW_READING, Tab
from sheepfold import (
    SMALL, WIDE, black_moss, button, click, nook_link, open_browser, open_on, own_hills, saved,
    text_of, walls, with_copies,
)


def begin_slow_link(browser, link):
    tab = Tab(browser, SLOW_READING + "; isSlow = location.hash != ''")
    tab.begin_visit("/" + link)
    return tab


def a_link_keeps_a_best_that_is_earned_while_it_loads(browser, moss, copies):
    first = open_on(browser, with_copies(moss, copies))
    second = begin_slow_link(browser, nook_link(SMALL))
    with browser.while_a_tab_is_slow():
        click(first, "Send the dog", "Skip ahead")
        first.wait_for("JSON.parse(localStorage.sheepfold).entries[0][1].best_walls.length")
    second.settle().close()
    first.visit("/")
    assert len(own_hills(saved(first))) == copies + 1
    click(first, "Hills")
    first.wait_for("document.querySelector('[data-place]')")
    assert text_of(first, "[data-place=home_paddock] small") == ["Best: 52"]
    assert len(text_of(first, "[data-place=home_paddock] .earned")) == 2
    first.close()


def two_links_both_add_their_hills(browser, moss):
    open_on(browser, with_copies(moss, 25)).close()
    first = begin_slow_link(browser, nook_link(SMALL))
    with browser.while_a_tab_is_slow():
        second = Tab(browser).visit("/" + nook_link(SMALL, "Far Nook"))
    first.settle()
    second.wait_for("localStorage.sheepfold.includes('Little Nook')")
    assert [text_of(tab, "h2") for tab in (first, second)] == [["Little Nook"], ["Far Nook"]]
    second.close()
    assert len(own_hills(saved(first.visit("/")))) == 27
    first.close()


def nooks(browser):
    """A save with three Little Nooks for each of two tabs, and a draft. All have a fold standing."""
    tab = open_on(browser, {"place": "home_paddock", "entries": []}).visit("/" + nook_link(SMALL))
    plan = saved(tab)["place"]["made"][0]
    tab.close()
    entries = [
        [{"made": [{**plan, "title": f"{who} {use}"}, 0]}, {"walls": walls(*SMALL), "best_walls": []}]
        for who in "AB" for use in ("played", "widened", "spare")
    ]
    draft = {"plan": {**plan, "title": "Mine"}, "is_open": False}
    return {"place": "home_paddock", "entries": entries, "draft": draft}


def press(name):
    return f"{button(name)}.click()"


def changes_by(who):
    """Each kind of change, as the buttons that lead up to it, a script that makes it, and a test of
    whether a save holds it."""
    to_hill, to_draft = ["Hills", f"{who} played"], ["Hills", "Mine"]
    return {
        "best": (
            to_hill + ["Send the dog"], press("Skip ahead"),
            lambda it: own_hills(it)[f"{who} played"]["best_walls"] == walls(*SMALL),
        ),
        "walls": (
            to_hill, press("Clear"),
            lambda it: own_hills(it)[f"{who} played"]["walls"] == [],
        ),
        "link": (
            [], f"location.hash = '{nook_link(SMALL, who)}'",
            lambda it: who in own_hills(it),
        ),
        "wider link": (
            [], f"location.hash = '{nook_link(WIDE, f'{who} widened')}'",
            lambda it: "widening" in own_hills(it)[f"{who} widened"],
        ),
        "removal": (
            ["Hills", f"Remove {who} spare"], "document.querySelector('.confirm .danger').click()",
            lambda it: f"{who} spare" not in own_hills(it),
        ),
        "draft's walls": (
            to_draft, press("Clear"),
            lambda it: it["draft"]["plan"]["walls"] == [],
        ),
        "title": (
            to_draft,
            """document.querySelector("[aria-label=Title]").value = "Snug"
               document.querySelector("[aria-label=Title]").dispatchEvent(new Event("input", {bubbles: true}))""",
            lambda it: it["draft"]["plan"]["title"] == "Snug",
        ),
        "new draft": (
            ["Hills", "Make a hill", "Start with thin grass"], press("Replace"),
            lambda it: it["draft"]["plan"]["ewes"] == [],
        ),
        "finish": (
            to_draft + ["Send the dog", "Skip ahead"], press("Finish"),
            lambda it: "Mine" in own_hills(it) and "draft" not in it,
        ),
    }


def wait_until_saved(tab, kind, is_in):
    deadline = time.monotonic() + 30
    while not is_in(saved(tab)):
        assert time.monotonic() < deadline, f"the {kind} was never saved"
        time.sleep(0.02)


def a_slow_change_loses_nothing(browser, start, kind):
    """While one tab is making this change, the other makes every kind that goes with it."""
    slow, quick = open_on(browser, start, SLOW_READING), Tab(browser).visit("/")
    buttons, script, is_in = changes_by("A")[kind]
    others = changes_by("B")
    other_kinds = ["best", "walls", "link", "wider link"]
    if kind not in ("new draft", "finish"):
        other_kinds.append("draft's walls" if kind == "title" else "title")
    other_kinds.append("removal")

    click(slow, *buttons)
    time.sleep(0.2)
    slow.start(f"isSlow = true; {script}")
    with browser.while_a_tab_is_slow():
        for other in other_kinds:
            click(quick, *others[other][0])
            quick.run(others[other][1])
            wait_until_saved(quick, other, others[other][2])
    wait_until_saved(quick, kind, is_in)
    lost = [other for other in other_kinds if not others[other][2](saved(quick))]
    assert not lost, f"a slow tab's {kind} undid the other's {lost}"
    slow.close()
    quick.close()


def the_last_room_goes_to_one_hill(browser, start, kind):
    """The slow tab's hill is refused, as it would have been if that tab had known."""
    plan = start["draft"]["plan"]
    unplayed = {"walls": [], "best_walls": []}
    fillers = [[{"made": [{**plan, "title": f"{n}"}, 0]}, unplayed] for n in range(23)]
    slow = open_on(browser, {**start, "entries": start["entries"] + fillers}, SLOW_READING)
    buttons, script, _ = changes_by("A")[kind]
    click(slow, *buttons)
    time.sleep(0.5)
    slow.start(f"isSlow = true; {script}")
    with browser.while_a_tab_is_slow():
        quick = Tab(browser).visit("/" + nook_link(SMALL, "B"))
        quick.wait_for("localStorage.sheepfold.includes('\"B\"')")
    slow.wait_for("document.body.textContent.includes('You already have 30 hills of your own')")
    slow.close()
    diary = saved(quick.visit("/"))
    assert len(diary["entries"]) == 30 and "B" in own_hills(diary) and diary["draft"]["plan"] == plan
    quick.close()


def a_best_outlasts_a_page_that_leaves_at_once(browser, start):
    tab = open_on(browser, start)
    buttons, script, is_in = changes_by("A")["best"]
    click(tab, *buttons)

    # The page is told that it's going in the very turn that earned the best.
    assert is_in(json.loads(tab.run(f"""{script}
        dispatchEvent(new PageTransitionEvent("pagehide"))
        localStorage.sheepfold""")))
    tab.close()


with open_browser() as browser:
    start = nooks(browser)
    for kind in changes_by("A"):
        a_slow_change_loses_nothing(browser, start, kind)
    for kind in ("link", "finish"):
        the_last_room_goes_to_one_hill(browser, start, kind)
    a_best_outlasts_a_page_that_leaves_at_once(browser, start)
    moss = black_moss(browser)
    for copies in (10, 29):
        a_link_keeps_a_best_that_is_earned_while_it_loads(browser, moss, copies)
    two_links_both_add_their_hills(browser, moss)
