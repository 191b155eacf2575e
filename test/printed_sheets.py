#!/usr/bin/env python3
"""Prints long posters from the built server, and reads each sheet by itself, as a visitor would."""
import collections
import datetime
import os
import pathlib
import re
import shutil

from support import office, paper
from support.office import call

LETTER, A4 = (8.5, 11), (8.27, 11.69)
TO_AUSTRALIA = ["van", "train", "long_haul", "customs", "abroad"]
HEADING = re.compile(r"[A-Z][a-z]+ \d+|Ask at the")


def published():
    """Each line's name, with how its date's heading begins."""
    lines = collections.Counter()
    for group in call("editions/current")["groups"]:
        date = group.get("date") and datetime.date.fromisoformat(group["date"])
        heading = f"{date:%B} {date.day}" if date else "Ask at the"
        lines.update((entry["line"]["name"], heading) for entry in group["entries"])
    return lines


def check_sheets(printer, size):
    lines, shown = published(), collections.Counter()
    names, headings = {name for name, _ in lines}, {heading for _, heading in lines}
    printer.open(office.URL, showing=f"Edition {call('editions/current')['number']},")
    sheets = printer.print(*size)
    for number, sheet in enumerate(sheets, 1):
        where = f"sheet {number} of {size}"
        assert sheet.stripes, f"There's no border on {where}."
        dates = [(text.box.top, match[0]) for text in sheet.texts if (match := HEADING.match(text.words)) and match[0] in headings]
        for words, box in sheet.texts:
            if words.strip() in names:
                # The first name is level with the weekday, which is a line above the date.
                above = [date for date in dates if date[0] < box.bottom + 6]
                assert above, f"{words} has no date on {where}."
                shown[words.strip(), max(above)[1]] += 1
            assert not any(crosses(stripe, box) for stripe in sheet.stripes), f"The border crosses {words} on {where}."
    assert shown == lines, (size, shown - lines, lines - shown)
    return len(sheets)


def crosses(stripe, box):
    return stripe.left <= box.left <= stripe.right and stripe.top < box.bottom and box.top < stripe.bottom


def check_many_countries(printer):
    call("sample/load")
    office.publish()
    assert [check_sheets(printer, size) for size in (LETTER, A4)] == [1, 1]
    for n in range(1, 191):
        call("destinations/add", plan={"name": f"Country {n}", "standard": TO_AUSTRALIA})
    office.publish()
    assert published().total() == 199
    assert all(check_sheets(printer, size) > 3 for size in (LETTER, A4))


if not shutil.which("chromium"):
    pathlib.Path(os.environ["SKIP_FILE"]).write_text("It needs Chromium.")
    raise SystemExit

with paper.printer() as printer, office.running():
    check_many_countries(printer)
