#!/usr/bin/env python3
"""Nothing in the ledger is cut short, with the browser's font at any size from 16 to 24 px."""
import json
import sys

sys.dont_write_bytecode = True
from support.chromium import Browser, save

headings = ["Carpet", "Cost", "Sold for", "Profit", "Tip", "Earned by showing", "Where it went"]

# The texts that stick out of their own cell, or of anything round them that hides what does, and
# the words that are broken across two lines.
cut_texts = """(() => {
    const cut = [], texts = document.createTreeWalker(document.querySelector('.ledger'), NodeFilter.SHOW_TEXT)
    while (texts.nextNode()) {
        const text = texts.currentNode, range = document.createRange()
        range.selectNode(text)
        const box = range.getBoundingClientRect()
        if (box.width == 0) continue
        for (const word of text.data.matchAll(/[^ ]+/g)) {
            range.setStart(text, word.index)
            range.setEnd(text, word.index + word[0].length)
            if (range.getClientRects().length > 1) cut.push(word[0])
        }
        for (let frame = text.parentElement; !frame.matches('.lines, .ledger'); frame = frame.parentElement) {
            const edge = frame.getBoundingClientRect(), style = getComputedStyle(frame)
            if (edge.width <= 1) break  // It's only for screen readers.
            if (style.overflowX == 'visible' && !frame.matches('td, th')) continue
            if (box.left < edge.left - 0.5 || box.right > edge.right - parseFloat(style.paddingRight) + 0.5) {
                cut.push(text.data)
                break
            }
        }
    }
    return cut
})()"""


def open_ledger(browser, font_size):
    browser.call("Page.setFontSizes", fontSizes={"standard": font_size})
    browser.open_shop()
    assert browser.run("getComputedStyle(document.documentElement).fontSize") == f"{font_size}px"
    browser.click("Ledger")
    browser.wait_for("document.querySelector('.lines .carpet')")


def a_large_sale_is_whole():
    with Browser() as browser:
        browser.store(season=save("envoy"))
        browser.open_shop()
        browser.click("Unroll Wandering Courtyard")
        browser.ask(1844)
        for font_size in [16, 20, 24]:
            open_ledger(browser, font_size)
            assert browser.texts(".lines th") == headings
            assert browser.texts(".lines tbody tr:has(.carpet) td") == [
                "Wandering Courtyard", "714", "1,844", "+1,130", "184", "",
                "Kaveh the royal envoy, week 1",
            ]
            assert browser.run(cut_texts) == [], (font_size, browser.run(cut_texts))


def largest_season():
    """A season's most lines. Each has a short name and small figures, except that the last has the
    longest names, the deepest purse's price and a credit from every other sale."""
    season = json.loads(save("envoy"))
    visitor, grand = season["visit"]["visitor"], season["books"]["entries"][0][1]["carpet"]
    dearest = grand | {"serial": 147, "tag": 2618}
    credit = {"helper": dearest, "role": "anchor", "dinars": 90}
    entries = [
        {
            "carpet": grand | {"serial": serial, "name": "Salt Well"},
            "cost": 9,
            "sale": {"week": 1, "buyer": "dealer", "price": 90, "credits": [credit]},
        }
        for serial in range(1, 147)
    ]
    gulnara = visitor | {"person": 24, "calling": "merchant", "budget": 1350}
    sale = {"week": 10, "buyer": {"visitor": gulnara}, "price": 3800, "tip": 380}
    entries.append({"carpet": dearest, "cost": 2094, "sale": sale})
    season["week"], season["register"]["last_serial"] = 10, 147
    season["books"] = {
        "cash": 1400 + 146 * 81 + 3800 + 380 - 2094,
        "entries": [[entry["carpet"]["serial"], entry] for entry in entries],
    }
    return json.dumps(season)


def the_largest_ledger_is_whole():
    lines = "document.querySelector('.lines')"
    with Browser() as browser:
        browser.store(season=largest_season())
        desktop = [(1366, 768, font_size) for font_size in range(16, 25)]
        others = [(*window, size) for window in [(900, 700), (390, 844), (320, 568)] for size in [16, 24]]
        for width, height, font_size in desktop + others:
            browser.resize(width, height)
            open_ledger(browser, font_size)
            case = (width, font_size)
            assert browser.run(cut_texts) == [], (case, browser.run(cut_texts))
            browser.wait_for(f"({lines}.scrollTop = 1e6, {lines}.innerText.includes('✦ 13,140'))")
            assert browser.run(cut_texts) == [], (case, browser.run(cut_texts))
            if case == (1366, 16):
                assert browser.run(f"{lines}.scrollWidth <= {lines}.clientWidth")

            # A column that's sorted has an arrow beside its heading.
            if case in [(1366, 16), (1366, 24)]:
                for heading in headings:
                    browser.click(heading)
                    assert browser.run(cut_texts) == [], (case, heading, browser.run(cut_texts))


a_large_sale_is_whole()
the_largest_ledger_is_whole()
