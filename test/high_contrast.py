#!/usr/bin/env python3
"""Looks at the built site in Chromium with forced colors, light and dark.

A page test can neither force the colors nor read a pixel.
"""
import json

from chromium import expect, open_page

# These are WCAG's least contrasts: its strictest for text, and its only one for shapes.
FOR_TEXT, FOR_SHAPES = 7, 3

# WCAG's contrast between the lightest and darkest pixels in each of some boxes of a screenshot.
MEASURE = """async (png, boxes) => {
    const bytes = Uint8Array.from(atob(png), letter => letter.charCodeAt())
    const bitmap = await createImageBitmap(new Blob([bytes]))
    const pen = new OffscreenCanvas(bitmap.width, bitmap.height).getContext("2d")
    pen.drawImage(bitmap, 0, 0)
    const linear = byte => byte <= 10 ? byte / 3294.6 : ((byte / 255 + 0.055) / 1.055) ** 2.4
    return boxes.map(box => {
        const { data } = pen.getImageData(box.x, box.y, box.width, box.height)
        let lightest = 0, darkest = 1
        for (let at = 0; at < data.length; at += 4) {
            const [red, green, blue] = [...data.slice(at, at + 3)].map(linear)
            const light = 0.2126 * red + 0.7152 * green + 0.0722 * blue
            lightest = Math.max(lightest, light)
            darkest = Math.min(darkest, light)
        }
        return (lightest + 0.05) / (darkest + 0.05)
    })
}"""

# Each piece of text that's in front, with its box. A disabled button's is meant to be faint.
WORDS = """{
    const front = document.querySelector("dialog") ?? document.querySelector(".page")
    const walker = document.createTreeWalker(front, NodeFilter.SHOW_TEXT), words = []
    while (walker.nextNode()) {
        const node = walker.currentNode, range = new Range()
        range.selectNode(node)
        const box = range.getBoundingClientRect().toJSON()
        if (node.data.trim() && box.width > 1 && !node.parentElement.closest(":disabled, .sr-only"))
            words.push([node.data, box])
    }
    return words
}"""


def contrasts(page, boxes):
    png = page.call("Page.captureScreenshot")["data"]
    return page.read(f"({MEASURE})('{png}', {json.dumps(boxes)})")


def around(box):
    """A shape can fill its own box, so this takes in some of what's behind it."""
    return dict(x=box["x"] - 1, y=box["y"] - 1, width=box["width"] + 3, height=box["height"] + 3)


def expect_clear(page, things, least, step):
    """Each of the things is a name and a box."""
    expect(len(things) > 0, True, f"{step}, as whether there's anything to look at")
    measured = contrasts(page, [box for _, box in things])
    faint = [name for (name, _), contrast in zip(things, measured) if contrast < least]
    expect(faint, [], f"{step}, as what's too faint")


def expect_all_clear(page, step):
    """Every word has to be readable, and so does the height of every bin."""
    expect_clear(page, page.read(WORDS), FOR_TEXT, step)
    shapes = ".profiles circle, .spot" if page.boxes("dialog") else ".slot"
    if boxes := page.boxes(shapes):
        expect_clear(page, [(shapes, around(box)) for box in boxes], FOR_SHAPES, step)


def every_screen_can_be_read(page, theme):
    for level in ["bell&a=125100000045", "finale", "curve-3353124-layers-tips-2"]:
        page.start_afresh(f"?level={level}")
        for keys in ["", "hg", "g" + "h" * 8 + "g"]:
            for letter in keys:
                page.press(letter, letter.upper())
            expect_all_clear(page, f"{keys!r} on {level} in {theme}")
        for opener in page.each("nav button + button, .ways", "it.ariaLabel"):
            page.activate(f"[aria-label='{opener}']")
            expect_all_clear(page, f"opening {opener} on {level} in {theme}")
            page.activate("[aria-label=Close]")


def the_workshop_shows_its_heights(page, theme):
    page.start_afresh()
    page.activate("[aria-label=Workshop]")

    # A bead fills most of its spot, and a dot only the middle.
    spots = page.boxes(".spot")
    pitch = page.boxes(".column")[0]["width"]
    middles = [(box["x"] + box["width"] / 2, box["y"] + box["height"] / 2) for box in spots]
    across = [{"x": x, "y": y, "width": pitch * 0.53, "height": 1} for x, y in middles]
    rims = [{"x": x + pitch * 0.25, "y": y, "width": pitch * 0.28, "height": 1} for x, y in middles]
    shown = sum(contrast >= FOR_SHAPES for contrast in contrasts(page, across))
    expect(shown, 19 + 16, f"Workshop in {theme}, as the beads and dots that show")
    is_bead = [contrast >= FOR_SHAPES for contrast in contrasts(page, rims)]
    heights = [sum(is_bead[top : top + 5]) for top in range(0, 35, 5)]
    expect(heights, [1, 2, 4, 5, 4, 2, 1], f"Workshop in {theme}")


def the_focus_shows_in_the_tray(page, theme):
    """It's looked for just above a cluster's top bead, where there's otherwise nothing."""
    page.start_afresh()
    page.press("r", "R")
    bead = min(page.boxes("#cluster-1 .marble"), key=lambda box: box["y"])
    above = {**bead, "y": bead["y"] - 12, "height": 10}
    expect_clear(page, [("the focus", above)], FOR_SHAPES, f"a key in {theme}")


with open_page() as page:
    page.resize(1920, 1200)
    for theme in ["light", "dark"]:
        page.emulate({
            "forced-colors": "active",
            "prefers-color-scheme": theme,
            "prefers-reduced-motion": "reduce",
        })
        the_workshop_shows_its_heights(page, theme)
        every_screen_can_be_read(page, theme)
        the_focus_shows_in_the_tray(page, theme)
