#!/usr/bin/env python3
"""Browses the sample experiment in the built program."""
from pathlib import Path

from terminal import Browser

browser = Browser(Path(__file__).resolve().parent.parent / "sample")
browser.wait_for("genes among", "DNA damage response")
browser.quit()
