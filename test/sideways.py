#!/usr/bin/env python3
"""Measures the text on a phone that's held sideways, which a page test can't read the size of."""
import sys

sys.dont_write_bytecode = True  # The import would otherwise leave a cache in test/.
from harness.browser import open_page

# A drawing's text is scaled along with it.
TEXTS = """(async () => {
  await untilReady();
  return [...document.querySelectorAll("main *")]
    .filter(part => part.checkVisibility() && [...part.childNodes].some(node => node.data?.trim() && node instanceof Text))
    .map(part => [parseFloat(getComputedStyle(part).fontSize) * (part.getScreenCTM?.().a ?? 1), part.textContent]);
})()"""

if __name__ == "__main__":
    with open_page() as browser:
        browser.call("Emulation.setDeviceMetricsOverride", width=844, height=390, deviceScaleFactor=3, mobile=True)
        for has_touch in [False, True]:
            browser.call("Emulation.setTouchEmulationEnabled", enabled=has_touch)
            texts = browser.evaluate(TEXTS)
            print(len(texts), min(texts))
            assert len(texts) > 50 and min(texts)[0] >= 11, "some text is too small"
            assert browser.evaluate("document.documentElement.scrollHeight") == 390, "it scrolls"
