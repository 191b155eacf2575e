"""Prints a page with Chromium, and reads what's on each sheet. A page test can't see sheets."""
import base64
import collections
import contextlib
import json
import os
import pathlib
import re
import subprocess
import tempfile
import time
import zlib

# These are in points, which increase down the sheet. Only where a text starts is known, so it has no width.
Box = collections.namedtuple("Box", "left top right bottom")
Text = collections.namedtuple("Text", "words box")
Sheet = collections.namedtuple("Sheet", "texts stripes")


class Printer:
    def __init__(self, chromium):
        self.chromium, self.session = chromium, {}
        target = self.send("Target.createTarget", url="about:blank")
        self.session = self.send("Target.attachToTarget", **target, flatten=True)

    def send(self, method, **params):
        self.chromium.stdin.write(json.dumps({"id": 1, "method": method, "params": params, **self.session}).encode() + b"\0")
        self.chromium.stdin.flush()
        while True:
            message = bytearray()
            while (byte := self.chromium.stdout.read(1)) != b"\0":
                assert byte, "Chromium has stopped."
                message += byte
            if "id" in (reply := json.loads(message)):
                assert "error" not in reply, reply
                return reply["result"]

    def open(self, url, showing):
        self.send("Page.navigate", url=url)
        for _ in range(600):
            text = self.send("Runtime.evaluate", expression="document.body?.innerText")["result"]
            if showing in text.get("value", ""):
                return
            time.sleep(0.1)
        raise SystemExit(f"The page never showed {showing!r}.")

    def print(self, width, height):
        """The paper's size is in inches."""
        return sheets_of(base64.b64decode(self.send("Page.printToPDF", paperWidth=width, paperHeight=height)["data"]))


@contextlib.contextmanager
def printer():
    flags = ["--headless", "--remote-debugging-pipe"] + ["--no-sandbox"] * bool(os.environ.get("STET_NO_BROWSER_SANDBOX"))
    with tempfile.TemporaryDirectory(ignore_cleanup_errors=True) as profile:
        # Chromium takes its commands on descriptor 3, and replies on 4.
        command = ["sh", "-c", 'exec "$@" 3<&0 4>&1 >/dev/null 2>&1', "sh", pathlib.Path(__file__).with_name("chromium")]
        with subprocess.Popen([*command, *flags, f"--user-data-dir={profile}"], stdin=subprocess.PIPE, stdout=subprocess.PIPE) as chromium:
            try:
                yield Printer(chromium)
            finally:
                chromium.terminate()


def sheets_of(pdf):
    """This knows just as much of PDF as Chromium writes for the poster."""
    objects = dict(re.findall(r"(\d+) 0 obj\n(.*?)\nendobj", pdf.decode("latin-1"), re.S))

    def stream(owner, key):
        head, _, body = objects[re.search(rf"/{key} (\d+)", owner)[1]].partition("stream\n")
        return zlib.decompress(body.encode("latin-1")).decode("latin-1") if "/FlateDecode" in head else body

    def letters(font):
        mapping, found = stream(objects[font], "ToUnicode").partition("endcodespacerange")[2], {}
        for first, last, letter in re.findall(r"^<(\w+)> (?:<(\w+)> )?<(\w+)>$", mapping, re.M):
            for step in range(int(last or first, 16) - int(first, 16) + 1):
                found[int(first, 16) + step] = (int(letter, 16) + step).to_bytes(len(letter) // 2, "big").decode("utf-16-be")
        return found

    return [
        read_sheet(stream(page, "Contents"), {name: letters(font) for name, font in re.findall(r"(/F\d+) (\d+) 0 R", page)})
        for page in objects.values()
        if page.startswith("<</Type /Page\n")
    ]


def read_sheet(drawing, fonts):
    sheet, frames, is_striped = Sheet([], []), [(1, -1, 0, 0)], False

    def place(left, top, right, bottom):
        scale_x, scale_y, x, y = frames[-1]
        return Box(x + left * scale_x, y + top * scale_y, x + right * scale_x, y + bottom * scale_y)

    for line in filter(None, drawing.splitlines()):
        *values, operator = line.split()
        match operator:
            case "q":
                frames.append(frames[-1])
            case "Q":
                frames.pop()
            case "cm":
                scale_x, _, _, scale_y, x, y = map(float, values)
                frames[-1] = (frames[-1][0] * scale_x, frames[-1][1] * scale_y, *place(x, y, x, y)[:2])
            case "scn" | "rg":
                is_striped = operator == "scn"
            case "re" if is_striped:
                x, y, width, height = map(float, values)
                sheet.stripes.append(place(x, y, x + width, y + height))
            case "Tf":
                font, size = fonts[values[0]], float(values[1])
            case "Tm":
                x, y = map(float, values[4:])
                sheet.texts.append(Text("", place(x, y - size * 0.8, x, y + size * 0.2)))
            case "Tj":
                words = "".join(font[int(glyph, 16)] for glyph in re.findall(r"\w{4}", values[-1]))
                sheet.texts[-1] = Text(sheet.texts[-1].words + words, sheet.texts[-1].box)
    return sheet
