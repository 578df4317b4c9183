#!/usr/bin/env python3
"""A device can be set to allow a slower double click than the half second that Stet drops."""
import time

from chromium import open_tab

BIN = "[aria-label='Delete scorecard 1']"

with open_tab() as tab:
    tab.click("[data-candidate='Amara Diallo'] h3 button")
    tab.click(BIN)
    time.sleep(0.8)
    tab.click(BIN, count=2)
    assert tab.count(".scorecard") == 2, "a slow double click deletes one of the three"
    time.sleep(0.8)
    tab.click(BIN)
    assert tab.count(".scorecard") == 1, "a separate click deletes another"
