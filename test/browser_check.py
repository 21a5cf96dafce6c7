#!/usr/bin/env python3
"""Shows and prints the built program's cards in Chromium, and measures what comes out."""
import os
import subprocess
import sys
import xml.etree.ElementTree as ElementTree
from pathlib import Path

import browser

ROOF = Path(__file__).resolve().parent.parent / "examples" / "nairobi-roof.csv"
SETS = ROOF.with_name("kipepeo.tle")
NAIROBI = "--start 2027-01-07T22:30:00+03:00 --latitude -1.2795 --longitude 36.8165 --height 1680"
EXAMPLE = f"{NAIROBI} --altitude 550 --inclination 97.6 --node 93 --phase 20"
HIGHER = f"{NAIROBI} --altitude 1400 --inclination 51.6"

# These have the longest numbers that a card can show, and times that are days after the rise.
TINY = "0.0000012345678901234567"
PRECISE = (f"--altitude 550.1234567890123 --inclination {TINY} --node=-{TINY} --phase=-{TINY}"
           f" --latitude=-{TINY} --longitude=-{TINY} --declination=-{TINY}"
           " --start 2027-01-07T22:30:00+03:00 --span 2h")
CIRCLING = f"{NAIROBI} --altitude 250000 --inclination 60 --phase 90 --latitude 80 --span 1h"

# Chromium crops to whole pixels, which are this many millimetres.
ROUNDING = 25.4 / 96


def make_cards(folder, options, skyline=ROOF):
    subprocess.run([os.environ["PROGRAM"], *options.split(), "--skyline", skyline, "--out", folder],
                   check=True, capture_output=True)
    cards = sorted(Path(folder).iterdir())
    assert cards, folder
    return cards


def card_with_name(folder, name):
    skyline = Path(f"{folder}.csv")
    skyline.write_text(f"bearing,elevation,name\n0,10,{name}\n", encoding="utf-8")
    return make_cards(folder, f"{EXAMPLE} --span 3h", skyline)[0]


def card_of_satellite(folder, name):
    """Its pass is over 7 days from the epoch, so the heading has the warning too."""
    sets = Path(f"{folder}.tle")
    sets.write_text(SETS.read_text().replace("KIPEPEO-1", name), encoding="utf-8")
    return make_cards(folder, f"{NAIROBI} --tle {sets} --start 2027-01-13T23:10:00+03:00 --span 1m")[0]


def check_screen(card):
    (_, frame), *shapes = browser.show(card)
    assert frame.width == 1188 and len(shapes) > 100, (card, frame)
    for name, box in shapes:
        assert frame.holds(box), f"{card} cuts off {name}"


def check_print(card):
    printout = browser.print_out(card)
    sizes = [(round(sheet.width), round(sheet.height)) for sheet in printout.sheets]
    assert sizes == [(297, 210)], f"{card} is printed on {sizes}"
    assert printout.sheets[0].inset(10).holds(printout.paper), (card, printout.paper)

    # The card is whole, keeps its shape, and is about as large as there's room for.
    paper, root = printout.paper, ElementTree.parse(card).getroot()
    scale = paper.height / float(root.get("height"))
    assert all(clip.inset(-ROUNDING).holds(paper) for clip in printout.clips), (card, printout.clips)
    assert abs(paper.width / float(root.get("width")) / scale - 1) < 0.002, (card, paper)
    assert paper.height > 185, (card, paper)

    # The words run down to the last line, and the browser adds no header or footer in the margin.
    assert all(paper.holds(word) for word in printout.words), card
    last_line = paper.top - scale * float(root[-1].get("y"))
    assert abs(min(word.bottom for word in printout.words) - last_line) < ROUNDING, card


if __name__ == "__main__":
    if not browser.CHROMIUM:
        Path(os.environ["SKIP_FILE"]).write_text("Chromium isn't installed")
        sys.exit()

    cards = make_cards("example", EXAMPLE) + make_cards("higher", HIGHER)
    cards += [card_with_name(f"words{count}", "very " * count) for count in [100, 1000, 10_000]]
    cards += make_cards("precise", PRECISE) + make_cards("circling", CIRCLING)
    cards.append(card_with_name("wide", " ".join(letter * 40 for letter in "W@Щ塔🏢")))
    cards.append(card_of_satellite("set", "KIPEPEO-1"))
    cards.append(card_of_satellite("wide-set", " ".join(letter * 250 for letter in "Wmirb@Щ塔")))
    for card in cards:
        check_screen(card)
        check_print(card)
