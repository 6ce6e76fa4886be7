#!/usr/bin/env python3
"""Nothing in the ledger is cut short, with the browser's font at any size from 16 to 24 px."""
import sys

sys.dont_write_bytecode = True
from support.chromium import Browser, save

headings = ["Carpet", "Cost", "Sold for", "Profit", "Tip", "Earned by showing", "Where it went"]

# The texts that stick out of their own cell, or of anything round them that hides what does.
cut_texts = """(() => {
    const cut = [], texts = document.createTreeWalker(document.querySelector('.ledger'), NodeFilter.SHOW_TEXT)
    while (texts.nextNode()) {
        const text = texts.currentNode, range = document.createRange()
        range.selectNode(text)
        const box = range.getBoundingClientRect()
        if (box.width == 0) continue
        for (let frame = text.parentElement; !frame.matches('.lines, .ledger'); frame = frame.parentElement) {
            const edge = frame.getBoundingClientRect(), style = getComputedStyle(frame)
            if (edge.width <= 1) break  // It's only for screen readers.
            if (style.overflowX == 'visible' && !frame.matches('td, th')) continue
            if (box.left < edge.left - 0.5 || box.right > edge.right - parseFloat(style.paddingRight) + 0.5) {
                cut.push(text.data)
                break
            }
        }
    }
    return cut
})()"""


def open_ledger(browser, font_size):
    browser.call("Page.setFontSizes", fontSizes={"standard": font_size})
    browser.open_shop()
    assert browser.run("getComputedStyle(document.documentElement).fontSize") == f"{font_size}px"
    browser.click("Ledger")
    browser.wait_for("document.querySelector('.lines .carpet')")


def a_large_sale_is_whole():
    with Browser() as browser:
        browser.store(season=save("envoy"))
        browser.open_shop()
        browser.click("Unroll Wandering Courtyard")
        browser.ask(1844)
        for font_size in [16, 20, 24]:
            open_ledger(browser, font_size)
            assert browser.texts(".lines th") == headings
            assert browser.texts(".lines tbody tr:has(.carpet) td") == [
                "Wandering Courtyard", "714", "1,844", "+1,130", "184", "",
                "Kaveh the royal envoy, week 1",
            ]
            assert browser.run(cut_texts) == [], (font_size, browser.run(cut_texts))


a_large_sale_is_whole()
