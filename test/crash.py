#!/usr/bin/env python3
"""What has been on the screen for two seconds is still there after the browser is killed, or else
the page says that it couldn't be saved."""
import json
import sys
import time

sys.dont_write_bytecode = True
from support.chromium import Browser, save


def has_sign(browser):
    return any("couldn't be saved" in text for text in browser.texts(".top-bar .unsaved"))


def crash(browser):
    time.sleep(2)
    assert not has_sign(browser)
    shown = browser.texts("#page")
    browser.kill()
    browser.start()
    browser.open_shop()
    time.sleep(0.5)
    assert browser.texts("#page") == shown, (shown, browser.texts("#page"))


def quit_and_restart(browser):
    """A browser that quits writes its local storage to the disk."""
    browser.session = None
    browser.call("Browser.close")
    browser.process.wait()
    browser.start()


def a_sale_survives(is_new_browser):
    with Browser() as browser:
        browser.store(season=save("kaveh"))
        if not is_new_browser:
            quit_and_restart(browser)
        browser.open_shop()
        browser.click("Unroll Fine Mat")
        browser.ask(217)
        crash(browser)
        assert browser.texts(".cash") == ["834 dinars"]
        assert browser.texts(".recap .tip") == ["Kaveh was delighted, and added a tip of 21."]
        assert browser.texts(".book-news")[0].startswith("Kaveh joins your customer book")


def a_first_season_survives():
    with Browser() as browser:
        browser.open_shop()
        crash(browser)


def an_old_save_opens_and_the_next_season_survives():
    with Browser() as browser:
        browser.store(season=save("kaveh_recap"), best="7000")
        quit_and_restart(browser)
        browser.open_shop()
        time.sleep(0.5)
        assert browser.texts(".cash") == ["834 dinars"] and browser.texts(".toast") == []
        for label in ["How to play", "Start a new season…", "Give it up"]:
            browser.click(label)
        crash(browser)
        assert browser.texts(".cash") == ["236 dinars"]
        assert browser.run("localStorage.best") == "7000"


def a_best_fortune_survives():
    with Browser() as browser:
        last_recap = json.loads(save("kaveh_recap")) | {"week": 10, "turn": 3}
        browser.store(season=json.dumps(last_recap), best="1000")
        quit_and_restart(browser)
        browser.open_shop()
        for label in ["Close the books", "Begin a new season"]:
            browser.click(label)
        crash(browser)
        assert browser.run("localStorage.best") == "1554"


# Keeps every IndexedDB store busy, so that the page's own reads and writes have to wait.
hold_the_disk = """(async () => {
    window.isHeld = true
    for (const { name } of await indexedDB.databases()) {
        const opening = indexedDB.open(name)
        await new Promise(resolve => opening.onsuccess = resolve)
        const stores = [...opening.result.objectStoreNames]
        const store = opening.result.transaction(stores, 'readwrite').objectStore(stores[0])
        const spin = () => { if (window.isHeld) store.count().onsuccess = spin }
        spin()
    }
})()"""


def the_sign_tells_of_a_disk_that_is(trouble):
    with Browser() as browser:
        browser.store(season=save("kaveh"))
        browser.open_shop()
        browser.click("Unroll Fine Mat")
        time.sleep(0.5)
        if trouble == "full":
            browser.call("Storage.overrideQuotaForOrigin", origin=browser.origin, quotaSize=1)

            # Chromium goes by the room that it last saw, for half a minute.
            time.sleep(31)
        else:
            browser.run(hold_the_disk)
        browser.ask(217)
        time.sleep(2)
        assert has_sign(browser)

        browser.call("Storage.overrideQuotaForOrigin", origin=browser.origin)
        browser.run("window.isHeld = false")
        browser.click("Next visitor")
        crash(browser)


def a_spare_that_comes_late(is_after_a_move):
    with Browser() as browser:
        browser.store(season=save("kaveh"))
        quit_and_restart(browser)
        browser.open_shop()
        browser.click("Unroll Fine Mat")
        browser.ask(217)
        time.sleep(2)
        browser.kill()
        browser.start()
        browser.store()
        browser.run(hold_the_disk)
        holder = browser.session
        browser.open_tab()
        browser.open_shop()
        assert has_sign(browser)
        if is_after_a_move:
            for label in ["How to play", "Start a new season…", "Give it up"]:
                browser.click(label)

        browser.call("Runtime.evaluate", holder, expression="window.isHeld = false")
        crash(browser)
        assert browser.texts(".cash") == ["236 dinars" if is_after_a_move else "834 dinars"]


a_sale_survives(is_new_browser=False)
a_sale_survives(is_new_browser=True)
a_first_season_survives()
an_old_save_opens_and_the_next_season_survives()
a_best_fortune_survives()
the_sign_tells_of_a_disk_that_is("full")
the_sign_tells_of_a_disk_that_is("slow")
a_spare_that_comes_late(is_after_a_move=False)
a_spare_that_comes_late(is_after_a_move=True)
