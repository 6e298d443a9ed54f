#!/usr/bin/env python3
"""Browses the sample experiment in the built program."""
from pathlib import Path

from terminal import Browser

browser = Browser(Path(__file__).resolve().parent.parent / "sample")
browser.wait_for("Comparing 26 of your genes among 179 measured", "DNA damage response")
browser.press("/dna repair\r")
browser.wait_for("Showing 1 of 29", "29 terms tested", "1.1e-4")
browser.press("\r")
browser.wait_for("One child explains this: double-strand break repair", "BRCA1")
browser.quit()
