#!/usr/bin/env python3
"""If local storage works but the spare's disk doesn't, the page says so and loses no later play."""
import sys
import time

sys.dont_write_bytecode = True
from support.chromium import Browser, save
from support.crashes import crash, has_sign, quit_and_restart


def hold_the_disk(browser):
    """Keeps every IndexedDB store busy, from when the work that's already waiting has been done."""
    browser.run("""(async () => {
        const hold = {}
        window.holds = [...window.holds ?? [], hold]
        for (const { name } of await indexedDB.databases()) {
            const opening = indexedDB.open(name)
            await new Promise(resolve => opening.onsuccess = resolve)
            const stores = [...opening.result.objectStoreNames]
            const store = opening.result.transaction(stores, 'readwrite').objectStore(stores[0])
            const spin = () => { if (window.holds.includes(hold)) store.count().onsuccess = spin }
            spin()
        }
    })()""")


end_oldest_hold = "window.holds?.shift()"


def the_sign_tells_of_a_disk_that_is(trouble):
    with Browser() as browser:
        browser.store(season=save("kaveh"))
        if trouble == "full":
            browser.call("Storage.overrideQuotaForOrigin", origin=browser.origin, quotaSize=1)
        browser.open_shop()
        browser.click("Unroll Fine Mat")
        if trouble == "slow":
            hold_the_disk(browser)
        browser.ask(217)
        time.sleep(2)
        assert has_sign(browser)

        browser.call("Storage.overrideQuotaForOrigin", origin=browser.origin)
        browser.run(end_oldest_hold)
        browser.click("Next visitor")
        crash(browser)


def the_sign_stays_until_the_last_move_is_written():
    with Browser() as browser:
        browser.store(season=save("kaveh"))
        browser.open_shop()
        time.sleep(1)
        hold_the_disk(browser)
        browser.click("Unroll Fine Mat")
        time.sleep(1)
        hold_the_disk(browser)
        browser.ask(217)
        time.sleep(1)
        browser.run(end_oldest_hold)
        time.sleep(1)
        assert has_sign(browser)
        browser.run(end_oldest_hold)
        crash(browser)


def a_spare_that_comes_late(is_after_a_move):
    with Browser() as browser:
        browser.store(season=save("kaveh"))
        quit_and_restart(browser)
        browser.open_shop()
        browser.click("Unroll Fine Mat")
        browser.ask(217)
        time.sleep(2)
        browser.kill()
        browser.start()
        browser.store()
        hold_the_disk(browser)
        holder = browser.session
        browser.open_tab()
        browser.open_shop()
        assert has_sign(browser)
        if is_after_a_move:
            for label in ["How to play", "Start a new season…", "Give it up"]:
                browser.click(label)

        browser.call("Runtime.evaluate", holder, expression=end_oldest_hold)
        crash(browser)
        assert browser.texts(".cash") == ["236 dinars" if is_after_a_move else "834 dinars"]


the_sign_tells_of_a_disk_that_is("full")
the_sign_tells_of_a_disk_that_is("slow")
the_sign_stays_until_the_last_move_is_written()
a_spare_that_comes_late(is_after_a_move=False)
a_spare_that_comes_late(is_after_a_move=True)
