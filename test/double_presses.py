#!/usr/bin/env python3
"""Double-clicks and double-taps the built site's dialogs in Chromium.

A page test can't do this, since it keeps its taps too far apart to make a double one.
"""
import time

from chromium import expect, open_page

OPENERS = ["[aria-label=Levels]", "[aria-label=Workshop]", "[aria-label='How to play']", ".ways"]
WON = "1 2 4 5 4 2 1"


class Mouse:
    def __init__(self, page):
        self.page = page

    def press(self, x, y, count):
        for kind in ["mousePressed", "mouseReleased"]:
            self.page.call(
                "Input.dispatchMouseEvent", type=kind, x=x, y=y, button="left", clickCount=count
            )


class Finger:
    """Its taps are given their own times, so that a slow machine can't pull two of them apart."""

    def __init__(self, page):
        self.page, self.clock = page, 0

    def press(self, x, y, count):
        self.clock = self.clock + 0.15 if count > 1 else max(self.clock + 1, time.time())
        for kind, points in [("touchStart", [{"x": x, "y": y}]), ("touchEnd", [])]:
            self.page.call(
                "Input.dispatchTouchEvent", type=kind, touchPoints=points, timestamp=self.clock
            )
            self.clock += 0.03


def middle(box):
    return box["x"] + box["width"] / 2, box["y"] + box["height"] / 2


def counts(page):
    return " ".join(page.each(".tally", "it.textContent.split('/')[0]"))


def find_every_way(page):
    page.start_afresh()
    for letter in "hhhhhhgf" * 6:
        page.press(letter, letter.upper())


def a_double_tap_on_a_way_puts_just_that_way_in_the_frame(page):
    page.resize(360, 640)
    find_every_way(page)
    page.activate(".ways")
    finger, way = Finger(page), middle(page.boxes(".way")[1])
    for count in [1, 2]:
        finger.press(*way, count)
    expect(counts(page), WON, "two taps on Way 2")


def all_that_shows(page):
    return page.read("""[
        location.search, localStorage["bell-curve"], document.querySelector("dialog")?.ariaLabel,
        document.querySelector(".report").textContent, document.querySelectorAll(".loose").length,
        document.activeElement.ariaLabel, `${getSelection()}`,
    ]""")


def arrangement(page):
    return page.read("JSON.parse(localStorage['bell-curve']).arrangements.bell")


def has_dialog(page):
    return bool(page.boxes("dialog"))


def set_the_scene(page, opener=None):
    """Leaves the first level with clusters in the frame and the tray, and every button enabled."""
    page.read("localStorage.removeItem('bell-curve-drawing')")
    page.visit("?level=bell&a=125100000045")
    for letter in "hh":
        page.press(letter, "H")
    page.activate("[aria-label=Undo]")
    if opener:
        page.activate(opener)


def no_second_press_reaches_what_a_dialog_covered(page, pointer, width, height):
    """Presses a dialog's own buttons, and then over each cluster and button that's behind it."""
    page.resize(width, height)
    set_the_scene(page)
    covered = page.boxes(".cluster .turned .turned:nth-child(3) .marble, button")
    for opener in OPENERS:
        set_the_scene(page, opener)
        closers = page.boxes("[aria-label=Close], dialog .primary")

        # The dialogs all have the same backdrop, so those with no cards have nothing more to try.
        for box in closers + (covered if page.boxes(".level, .way") else []):
            if not has_dialog(page):
                set_the_scene(page, opener)
            (x, y), before = middle(box), arrangement(page)
            step = f"press at {x:.0f}, {y:.0f}, with {opener} open"
            pointer.press(x, y, 1)
            if opener != ".ways" or counts(page) != WON:
                expect(arrangement(page), before, f"a {step}")
            if has_dialog(page):
                expect(box in closers, False, f"a {step}, which should have closed it")
                continue
            single = all_that_shows(page)
            pointer.press(x + 2, y + 1, 2)
            expect(all_that_shows(page), single, f"a second {step}")


def no_second_press_reaches_a_dialog_that_the_first_opened(page, pointer):
    """At this size, the button that lists the ways is just where the first of them will be."""
    page.resize(820, 640)
    for opener in OPENERS:
        set_the_scene(page)
        spot = middle(page.boxes(opener)[0])
        pointer.press(*spot, 1)
        expect(has_dialog(page), True, f"a press on {opener}")
        single = all_that_shows(page)
        pointer.press(*spot, 2)
        expect(all_that_shows(page), single, f"a second press on {opener}")


def taps_that_are_meant_for_a_cluster_still_turn_it(page):
    page.resize(360, 640)
    page.start_afresh()
    finger, bead = Finger(page), middle(page.boxes("#cluster-1 .marble")[0])
    page.activate("[aria-label=Levels]")
    finger.press(*middle(page.boxes("[aria-label=Close]")[0]), 1)
    finger.press(*bead, 2)
    expect(page.first_cluster(), "Cluster 1, columns of 1, 2, 2, in the tray", "a tap far off")

    page.start_afresh()
    page.activate("[aria-label=Levels]")
    is_covered = page.read(f"!!document.elementFromPoint{bead}.closest('[aria-current]')")
    expect(is_covered, True, "putting the open level's card over cluster 1")
    for count in [1, 1, 2]:
        finger.press(*bead, count)
    expect(page.first_cluster(), "Cluster 1, columns of 2, 3, in the tray", "a pause and two taps")


with open_page() as page:
    page.emulate({"prefers-reduced-motion": "reduce"})
    a_double_tap_on_a_way_puts_just_that_way_in_the_frame(page)
    no_second_press_reaches_what_a_dialog_covered(page, Mouse(page), 1280, 800)
    no_second_press_reaches_what_a_dialog_covered(page, Finger(page), 360, 640)
    for pointer in [Mouse(page), Finger(page)]:
        no_second_press_reaches_a_dialog_that_the_first_opened(page, pointer)
    taps_that_are_meant_for_a_cluster_still_turn_it(page)
