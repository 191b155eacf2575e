#!/usr/bin/env python3
"""Prints long posters from the built server, and reads each sheet by itself, as a visitor would."""
import collections
import datetime
import itertools
import os
import pathlib
import re
import shutil

from support import office, paper
from support.office import call

LETTER, A4 = (8.5, 11), (8.27, 11.69)
TO_AUSTRALIA = ["van", "train", "long_haul", "customs", "abroad"]
HEADING = re.compile(r"[A-Z][a-z]+ \d+|NO DATE")


def start_of(name):
    """A long name wraps, so names are told apart by their first two words."""
    return " ".join(name.split()[:2])


def published():
    """Each line's name, how its date's heading begins, and whether it's too late."""
    lines = collections.Counter()
    for group in call("editions/current")["groups"]:
        date = group.get("date") and datetime.date.fromisoformat(group["date"])
        heading = f"{date:%B} {date.day}" if date else "NO DATE"
        lines.update((start_of(entry["line"]["name"]), heading, entry.get("warning") == "too_late") for entry in group["entries"])
    return lines


def read(sheet, lines, where):
    """What someone who has only this sheet would take each name's date and warning to be."""
    names, headings = {line[0] for line in lines}, {line[1] for line in lines}
    dates, found = [], []
    for text, following in itertools.pairwise(sheet.texts):  # A date can wrap after its month.
        match = HEADING.match(start_of(f"{text.words} {following.words}"))
        if match and match[0] in headings:
            dates.append((text.box.top, match[0]))
    for words, box in sheet.texts:
        if start_of(words) in names:
            # The first name is level with the weekday, which is a line above the date.
            above = [date for date in dates if date[0] < box.bottom + 6]
            assert above, f"{words} has no date on {where}."
            found.append((start_of(words), max(above)[1], False))
        elif words == "Now too late":
            assert found, f"A warning has no name on {where}."
            found[-1] = (*found[-1][:2], True)
    return found


def check_sheets(printer, sizes):
    """Returns how many sheets each size of paper took."""
    lines, counts = published(), []
    printer.open(office.URL, showing=f"Edition {call('editions/current')['number']},")
    for size in sizes:
        sheets, shown = printer.print(*size), collections.Counter()
        for number, sheet in enumerate(sheets, 1):
            where = f"sheet {number} of {size}"
            for words, box in sheet.texts:
                assert not any(crosses(stripe, box) for stripe in sheet.stripes), f"The border crosses {words} on {where}."
            shown.update(read(sheet, lines, where))
            assert len(sheet.stripes) == 8, f"The border isn't just four sides and four corners on {where}."
        assert shown == lines, (size, shown - lines, lines - shown)
        counts.append(len(sheets))
    return counts


def crosses(stripe, box):
    return stripe.left <= box.left <= stripe.right and stripe.top < box.bottom and box.top < stripe.bottom


def check_many_countries(printer):
    call("sample/load")
    office.publish()
    assert check_sheets(printer, [LETTER, A4]) == [1, 1]
    for n in range(1, 191):
        call("destinations/add", plan={"name": f"Country {n}", "standard": TO_AUSTRALIA})
    office.publish()
    assert published().total() == 199
    assert min(check_sheets(printer, [LETTER, A4])) > 3


def check_every_break(printer):
    """Long dates of every kind, on paper of so many heights that a sheet ends at every part of a line."""
    raft = call("legs/add", service={"name": "Raft", "mode": "sea", "departs": ["monday"], "days": 365})
    slow = call("legs/add", service={"name": "Barge", "mode": "sea", "departs": ["monday"], "days": 360})
    for n in range(40):
        name = f"Isle {n} " + "of long winter nights " * (n % 4)
        call("destinations/add", plan={"name": name, "economy": [[raft], [slow]][n % 2], "standard": ["van", "ferry"], "express": ["van"]})
    office.publish()
    due = datetime.date.fromisoformat(call("editions/current")["season"]["arrive_by"])
    gales = {"first_day": str(due - datetime.timedelta(days=7)), "last_day": str(due), "effect": "canceled", "reason": "Gales"}
    call("disruptions/add", leg_id="ferry", disruption=gales)
    sizes = [(8.5, 5 + step / 7) for step in range(14)] + [LETTER[::-1], (5.83, 8.27)]
    check_sheets(printer, sizes)  # with warnings and pointers
    office.publish(notice="Gales.\n" * 20)
    for cookie in office.cookies:  # The staff's screen has another frame around the poster.
        printer.send("Network.setCookie", url=office.URL, name=cookie.name, value=cookie.value)
    printer.open(office.URL + "/publish", showing="Publish the poster")
    check_sheets(printer, sizes)  # with marks


if not shutil.which("chromium"):
    pathlib.Path(os.environ["SKIP_FILE"]).write_text("It needs Chromium.")
    raise SystemExit

with paper.printer() as printer, office.running():
    check_many_countries(printer)
    check_every_break(printer)
