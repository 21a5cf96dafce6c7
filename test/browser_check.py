#!/usr/bin/env python3
"""Prints the built program's cards from Chromium, and measures what comes out."""
import os
import subprocess
import sys
from pathlib import Path

import browser

ROOF = Path(__file__).resolve().parent.parent / "examples" / "nairobi-roof.csv"
NAIROBI = "--start 2027-01-07T22:30:00+03:00 --latitude -1.2795 --longitude 36.8165 --height 1680"
EXAMPLE = f"{NAIROBI} --altitude 550 --inclination 97.6 --node 93 --phase 20"


def make_cards(folder, options, skyline=ROOF):
    subprocess.run([os.environ["PROGRAM"], *options.split(), "--skyline", skyline, "--out", folder],
                   check=True, capture_output=True)
    cards = sorted(Path(folder).iterdir())
    assert cards, folder
    return cards


def check_print(card):
    printout = browser.print_out(card)
    sizes = [(round(sheet.width), round(sheet.height)) for sheet in printout.sheets]
    assert sizes == [(297, 210)], f"{card} is printed on {sizes}"
    assert printout.sheets[0].inset(10).holds(printout.paper), (card, printout.paper)


if __name__ == "__main__":
    if not browser.CHROMIUM:
        Path(os.environ["SKIP_FILE"]).write_text("Chromium isn't installed")
        sys.exit()

    check_print(make_cards("example", EXAMPLE)[0])
