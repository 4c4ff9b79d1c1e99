#!/usr/bin/env python3
"""Two tabs that save at once. A busy tab sees storage as it was when its work began, and only real
tabs show that, since a page test's tabs take turns."""
from chromium import SLOW_READING, Tab
from sheepfold import (
    SMALL, black_moss, click, nook_link, open_browser, open_on, own_hills, saved, text_of,
    with_copies,
)


def begin_slow_link(browser, link):
    tab = Tab(browser, SLOW_READING + "; isSlow = location.hash != ''")
    tab.begin_visit("/" + link)
    return tab


def a_link_keeps_a_best_that_is_earned_while_it_loads(browser, moss, copies):
    first = open_on(browser, with_copies(moss, copies))
    second = begin_slow_link(browser, nook_link(SMALL))
    with browser.while_a_tab_is_slow():
        click(first, "Send the dog", "Skip ahead")
        first.wait_for("JSON.parse(localStorage.sheepfold).entries[0][1].best_walls.length")
    second.settle().close()
    first.visit("/")
    assert len(own_hills(saved(first))) == copies + 1
    click(first, "Hills")
    first.wait_for("document.querySelector('[data-place]')")
    assert text_of(first, "[data-place=home_paddock] small") == ["Best: 52"]
    assert len(text_of(first, "[data-place=home_paddock] .earned")) == 2
    first.close()


def two_links_both_add_their_hills(browser, moss):
    open_on(browser, with_copies(moss, 25)).close()
    first = begin_slow_link(browser, nook_link(SMALL))
    with browser.while_a_tab_is_slow():
        second = Tab(browser).visit("/" + nook_link(SMALL, "Far Nook"))
    first.settle()
    second.wait_for("localStorage.sheepfold.includes('Little Nook')")
    assert [text_of(tab, "h2") for tab in (first, second)] == [["Little Nook"], ["Far Nook"]]
    second.close()
    assert len(own_hills(saved(first.visit("/")))) == 27
    first.close()


with open_browser() as browser:
    moss = black_moss(browser)
    for copies in (10, 29):
        a_link_keeps_a_best_that_is_earned_while_it_loads(browser, moss, copies)
    two_links_both_add_their_hills(browser, moss)
