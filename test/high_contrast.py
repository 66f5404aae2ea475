#!/usr/bin/env python3
"""Looks at the built site in Chromium with forced colors, light and dark.

A page test can neither force the colors nor read a pixel.
"""
import json

from chromium import expect, open_page

# These are WCAG's least contrasts: its strictest for text, and its only one for shapes.
FOR_TEXT, FOR_SHAPES = 7, 3

# WCAG's contrast between the lightest and darkest pixels in each of some boxes of a screenshot.
MEASURE = """async (png, boxes) => {
    const bitmap = await createImageBitmap(new Blob([Uint8Array.from(atob(png), c => c.charCodeAt())]))
    const pen = new OffscreenCanvas(bitmap.width, bitmap.height).getContext("2d")
    pen.drawImage(bitmap, 0, 0)
    const linear = byte => byte <= 10 ? byte / 3294.6 : ((byte / 255 + 0.055) / 1.055) ** 2.4
    return boxes.map(box => {
        const { data } = pen.getImageData(box.x, box.y, box.width, box.height)
        let lightest = 0, darkest = 1
        for (let at = 0; at < data.length; at += 4) {
            const [red, green, blue] = [...data.slice(at, at + 3)].map(linear)
            const light = 0.2126 * red + 0.7152 * green + 0.0722 * blue
            lightest = Math.max(lightest, light)
            darkest = Math.min(darkest, light)
        }
        return (lightest + 0.05) / (darkest + 0.05)
    })
}"""


def contrasts(page, boxes):
    png = page.call("Page.captureScreenshot")["data"]
    return page.read(f"({MEASURE})('{png}', {json.dumps(boxes)})")


def expect_clear(page, selector, least, step):
    boxes = page.boxes(selector)
    expect(len(boxes) > 0, True, f"looking for {selector}")
    faint = [round(contrast, 1) for contrast in contrasts(page, boxes) if contrast < least]
    expect(faint, [], f"{step}, as the contrast of each {selector} that's too faint")


def the_counts_and_the_open_level_can_be_read(page, theme):
    page.start_afresh("?level=bell&a=125100000045")
    expect_clear(page, ".message, .tally text, .counts text", FOR_TEXT, f"a link in {theme}")
    page.activate("[aria-label=Levels]")
    expect_clear(page, ".level .name", FOR_TEXT, f"Levels in {theme}")


def the_workshop_shows_its_heights(page, theme):
    page.start_afresh()
    page.activate("[aria-label=Workshop]")

    # A bead fills most of its spot, and a dot only the middle.
    spots = page.boxes(".spot")
    pitch = page.boxes(".column")[0]["width"]
    middles = [(box["x"] + box["width"] / 2, box["y"] + box["height"] / 2) for box in spots]
    across = [{"x": x, "y": y, "width": pitch * 0.48, "height": 1} for x, y in middles]
    rims = [{"x": x + pitch * 0.25, "y": y, "width": pitch * 0.24, "height": 1} for x, y in middles]
    shown = sum(contrast >= FOR_SHAPES for contrast in contrasts(page, across))
    expect(shown, 19 + 16, f"Workshop in {theme}, as the beads and dots that show")
    is_bead = [contrast >= FOR_SHAPES for contrast in contrasts(page, rims)]
    heights = [sum(is_bead[top : top + 5]) for top in range(0, 35, 5)]
    expect(heights, [1, 2, 4, 5, 4, 2, 1], f"Workshop in {theme}")


with open_page() as page:
    page.resize(1600, 1000)
    for theme in ["light", "dark"]:
        page.emulate({
            "forced-colors": "active",
            "prefers-color-scheme": theme,
            "prefers-reduced-motion": "reduce",
        })
        the_workshop_shows_its_heights(page, theme)
        the_counts_and_the_open_level_can_be_read(page, theme)
