"""What the scripts about saving share."""
import time


def has_sign(browser):
    return any("couldn't be saved" in text for text in browser.texts(".top-bar .unsaved"))


def crash(browser):
    time.sleep(2)
    assert not has_sign(browser)
    shown = browser.texts("#page")
    browser.kill()
    browser.start()
    browser.open_shop()
    time.sleep(0.5)
    assert browser.texts("#page") == shown, (shown, browser.texts("#page"))


def quit_and_restart(browser):
    """A browser that quits writes its local storage to the disk."""
    browser.session = None
    browser.call("Browser.close")
    browser.process.wait()
    browser.start()
