#!/usr/bin/env python3
"""Plays the built site in Chromium with other keyboard layouts.

A page test can't do this, since its keys always sit where they do on a US keyboard.
"""
from chromium import expect, open_page

UNTOUCHED = "Drag a cluster into the frame. Tap or click one to turn it."
HINTED = "This one can go here, and everything else in the frame can stay."


def russian_goes_by_position_and_dvorak_by_letter(page):
    page.start_afresh()
    page.press("к", "R")
    expect(page.first_cluster(), "Cluster 1, columns of 1, 2, 2, in the tray", "Russian R")
    page.press("К", "R", shift=True)
    expect(page.first_cluster(), "Cluster 1, columns of 3, 2, in the tray", "Russian Shift+R")
    page.press("р", "H")
    expect(page.message(), HINTED, "Russian H")

    page.start_afresh()
    for typed, position in [("р", "H")] * 4 + [("п", "G")] * 2 + [("а", "F")]:
        page.press(typed, position)
    expect(page.message(), UNTOUCHED, "a win and Russian F")

    page.start_afresh()
    page.press("d", "H")
    expect(page.message(), UNTOUCHED, "Dvorak's d")
    page.press("h", "J")
    expect(page.message(), HINTED, "Dvorak's h")


# What the keys in the positions of R, Shift+R, H, E and G type. Some type vowel signs or tone marks.
POSITIONS = [("R", False), ("R", True), ("H", False), ("E", False), ("G", False)]
NOT_LATIN = {
    "Russian": "кКруп",
    "Russian with Caps Lock": "КкРУП",
    "Greek": "ρΡηεγ",
    "Hebrew": "רRיקע",
    "Arabic": "ق\u064cاثل",
    "Hindi": "\u0940ईप\u093e\u0941",
    "Thai": "พฑ\u0e49\u0e33เ",
    "Korean": "ㄱㄲㅗㄷㅎ",
}
LATIN = {
    "Dvorak": "pPd.i",
    "Turkish F": "ıIkğü",
    "Bépo": "oOcp,",
    "AltGr": "¶®ħ€ŋ",
    "dead keys": ["Dead"] * 5,
}


def play(page, typed, positions):
    """What's on show after each of some keys."""
    page.start_afresh()
    shown = []
    for letter, (position, shift) in zip(typed, positions):
        page.press("h", "H")  # E and G need something in the frame.
        page.press(letter, position, shift)
        shown.append((page.first_cluster(), page.message()))
    return shown


def every_layout_plays_as_a_us_one_does(page):
    played = play(page, "rRheg", POSITIONS)
    ignored = play(page, "qQqqq", [("Q", shift) for _, shift in POSITIONS])
    for layout, typed in NOT_LATIN.items():
        expect(play(page, typed, POSITIONS), played, f"the keys on {layout}")
    for layout, typed in LATIN.items():
        expect(play(page, typed, POSITIONS), ignored, f"the keys in those positions on {layout}")
    moved = [("O", False), ("O", True), ("J", False), ("D", False), ("U", False)]
    expect(play(page, "rRheg", moved), played, "the same letters on Dvorak")


with open_page() as page:
    every_layout_plays_as_a_us_one_does(page)
    russian_goes_by_position_and_dvorak_by_letter(page)
