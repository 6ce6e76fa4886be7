#!/usr/bin/env python3
"""What has been on the screen for two seconds is still there after the browser is killed."""
import json
import sys
import time

sys.dont_write_bytecode = True
from support.chromium import Browser, save
from support.crashes import crash, quit_and_restart


def a_sale_survives(is_new_browser):
    with Browser() as browser:
        browser.store(season=save("kaveh"))
        if not is_new_browser:
            quit_and_restart(browser)
        browser.open_shop()
        browser.click("Unroll Fine Mat")
        browser.ask(217)
        crash(browser)
        assert browser.texts(".cash") == ["834 dinars"]
        assert browser.texts(".recap .tip") == ["Kaveh was delighted, and added a tip of 21."]
        assert browser.texts(".book-news")[0].startswith("Kaveh joins your customer book")


def a_first_season_survives():
    with Browser() as browser:
        browser.open_shop()
        crash(browser)


def an_old_save_opens_and_the_next_season_survives():
    with Browser() as browser:
        browser.store(season=save("kaveh_recap"), best="7000")
        quit_and_restart(browser)
        browser.open_shop()
        time.sleep(0.5)
        assert browser.texts(".cash") == ["834 dinars"] and browser.texts(".toast") == []
        for label in ["How to play", "Start a new season…", "Give it up"]:
            browser.click(label)
        crash(browser)
        assert browser.texts(".cash") == ["236 dinars"]
        assert browser.run("localStorage.best") == "7000"


def a_best_fortune_survives():
    with Browser() as browser:
        last_recap = json.loads(save("kaveh_recap")) | {"week": 10, "turn": 3}
        browser.store(season=json.dumps(last_recap), best="1000")
        quit_and_restart(browser)
        browser.open_shop()
        for label in ["Close the books", "Begin a new season"]:
            browser.click(label)
        crash(browser)
        assert browser.run("localStorage.best") == "1554"


a_sale_survives(is_new_browser=False)
a_sale_survives(is_new_browser=True)
a_first_season_survives()
an_old_save_opens_and_the_next_season_survives()
a_best_fortune_survives()
