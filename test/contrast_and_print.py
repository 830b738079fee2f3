#!/usr/bin/env python3
"""Reads the built page's pixels in high contrast, and as it's printed without background graphics.

Stet's page tests can't force colours or read what's painted, so this drives Chromium itself.
"""
import functools
import http.server
import json
import math
import os
import shutil
import subprocess
import sys
import tempfile
import threading

BORDERLINE = (
    "marks=2&penalty=1/3&cutoff=88&sure=45&sure_accuracy=95"
    "&twos=12&twos_accuracy=50&threes=16&threes_accuracy=27"
)

# Each has a media type, whether colours are forced, and a colour scheme.
MODES = {
    "light high contrast": ("screen", "active", "light"),
    "dark high contrast": ("screen", "active", "dark"),
    "print": ("print", "none", "light"),
    "print from high contrast": ("print", "active", "light"),
}

KINDS = {
    "Clears": ".clears",
    "May clear": ".may-clear",
    "Falls short": ":not(.clears, .may-clear)",
}

# A picture with print's styles still has its backgrounds, so this drops those that a printer would.
DROP_BACKGROUNDS = """
  for (const it of document.querySelectorAll('*'))
    if (getComputedStyle(it).printColorAdjust != 'exact')
      Object.assign(it.style, { transition: 'none', background: 'none' })
"""

ADVICE_AND_SPREAD = ":is(#verdict, #spread)"

# A mark is an element that's nothing but its background. This gives a selector for each kind.
FIND_MARKS = f"""[...new Set([...document.querySelectorAll('{ADVICE_AND_SPREAD} :empty')]
  .filter(it => !getComputedStyle(it).background.startsWith('rgba(0, 0, 0, 0) none'))
  .map(it => it.classList.length ? '.' + it.classList[0] : it.localName))]"""

READ_PIXELS = """async (png, selector) => {
  const picture = await createImageBitmap(new Blob([Uint8Array.from(atob(png), c => c.charCodeAt())]))
  const canvas = new OffscreenCanvas(picture.width, picture.height).getContext('2d')
  canvas.drawImage(picture, 0, 0)
  return [...document.querySelectorAll(selector)].map(it => {
    const { x, y, width, height } = it.getBoundingClientRect()
    const box = [x, y, Math.max(width, 1), Math.max(height, 1)].map(Math.round)
    return [...canvas.getImageData(...box).data]
  })
}"""


class Page:
    def __init__(self, chromium, address):
        self.chromium, self.address, self.unread, self.session = chromium, address, b"", {}
        target = self.call("Target.createTarget", url="about:blank")
        self.session = self.call("Target.attachToTarget", flatten=True, **target)
        self.call("Page.enable")

    def receive(self, is_wanted):
        while True:
            while b"\0" not in self.unread:
                self.unread += self.chromium.stdout.read1() or sys.exit("Chromium has gone.")
            message, self.unread = self.unread.split(b"\0", 1)
            if is_wanted(found := json.loads(message)):
                return found

    def call(self, method, **params):
        message = {"id": 1, "method": method, "params": params, **self.session}
        self.chromium.stdin.write(json.dumps(message).encode() + b"\0")
        self.chromium.stdin.flush()
        return self.receive(lambda it: "id" in it)["result"]

    def run(self, code):
        reply = self.call("Runtime.evaluate", expression=code, returnByValue=True, awaitPromise=True)
        assert "exceptionDetails" not in reply, reply
        return reply["result"].get("value")

    def open(self, give_or_take, media="screen", forced="none", scheme="light"):
        features = {"forced-colors": forced, "prefers-color-scheme": scheme}
        features = [{"name": name, "value": value} for name, value in features.items()]
        self.call("Emulation.setEmulatedMedia", media=media, features=features)
        size = {"width": 1280, "height": 1200, "deviceScaleFactor": 1, "mobile": False}
        self.call("Emulation.setDeviceMetricsOverride", **size)
        self.call("Page.navigate", url=f"{self.address}?{BORDERLINE}&give_or_take={give_or_take}")
        self.receive(lambda it: it.get("method") == "Page.loadEventFired")
        self.run("(async () => { while (!document.querySelector('.bar')) await new Promise(requestAnimationFrame) })()")
        if media == "print":
            self.run(DROP_BACKGROUNDS)

    def pixels(self, selector):
        """Returns the colours in the box of each element that matches."""
        png = self.call("Page.captureScreenshot", optimizeForSpeed=True)["data"]
        boxes = self.run(f"({READ_PIXELS})({json.dumps(png)}, {json.dumps(selector)})")
        assert boxes, f"Nothing matches {selector}."
        return [[tuple(box[at : at + 3]) for at in range(0, len(box), 4)] for box in boxes]

    def ink(self, selector, shown=None):
        """The same with all but `shown` hidden, so that no neighbour can stand in for an element."""
        rules = f"body * {{ visibility: hidden }} {shown or selector} {{ visibility: visible !important }}"
        self.run(f"(document.adoptedStyleSheets = [new CSSStyleSheet()])[0].replaceSync({json.dumps(rules)})")
        found = self.pixels(selector)
        self.run("document.adoptedStyleSheets = []")
        return found

    def paper(self):
        return self.pixels(".masthead")[0][0]


# These two follow WCAG.
def luminance(colour):
    red, green, blue = (it / 3294.6 if it <= 10 else (it / 269.025 + 0.0521) ** 2.4 for it in colour)
    return 0.2126 * red + 0.7152 * green + 0.0722 * blue


def contrast(colours):
    levels = [luminance(it) + 0.05 for it in set(colours)]
    return max(levels) / min(levels)


def average(colours):
    return [sum(channel) / len(colours) for channel in zip(*colours)]


def check_bars(page, kinds, least_contrast):
    paper = page.paper()
    looks = {kind: average(page.ink(f".swatch{KINDS[kind]}")[0]) for kind in kinds}
    for kind in kinds:
        if any(other != kind and math.dist(looks[kind], looks[other]) < 40 for other in kinds):
            yield f"the swatch for {kind} looks like another"
        for part in [".swatch", ".chart .bar", ".strip .bar"]:
            boxes = page.ink(part + KINDS[kind])
            if any(contrast(box + [paper]) < least_contrast for box in boxes):
                yield f"a {part} for {kind} doesn't show"
            look = average(max(boxes, key=len))
            if min(kinds, key=lambda it: math.dist(looks[it], look)) != kind:
                yield f"a {part} for {kind} looks like another swatch"


def check_peak(page, percent):
    tops = "[...document.querySelectorAll('#spread {}')].map(it => it.getBoundingClientRect().y)"
    zero, five, *_ = page.run(tops.format(".level"))
    peak = 5 * (zero - min(page.run(tops.format(".chart .bar")))) / (zero - five)
    if abs(peak - percent) > 0.15:
        yield f"the bars peak at {peak:.1f}%"


def check_cards(page):
    if any(contrast(box) < 4.5 for box in page.pixels(".plan .attempts")):
        yield "a card's plan can't be read"

    # The top two rows of pixels are a card's border, and what's just inside it.
    width = round(page.run("document.querySelector('.plan').getBoundingClientRect().width"))
    selected, other = (
        page.pixels(f".plan[aria-pressed={it}]")[0][width // 2 :: width][:2] for it in ["true", "false"]
    )
    if all(contrast(pair) < 3.0 for pair in zip(selected, other)):
        yield "the selected card doesn't stand out"


def check_nothing_is_lost(page, marks):
    for mark in marks:
        selector = f"{ADVICE_AND_SPREAD} {mark}:empty"
        behind = f":has({mark}:empty)"
        pairs = zip(page.ink(selector, f"{selector}, {behind}"), page.ink(selector, behind))
        if any(drawn == blank for drawn, blank in pairs):
            yield f"a {mark} paints nothing"

    words = f"{ADVICE_AND_SPREAD} :is(h2, p, li, span, b):not(:empty, .meter)"
    texts = page.run(f"[...document.querySelectorAll('{words}')].map(it => it.textContent)")
    for text, box in zip(texts, page.pixels(words)):
        if contrast(box) < 4.5:
            yield f"“{text}” can't be read"


def problems(page):
    page.open(give_or_take=5)
    marks = page.run(FIND_MARKS)
    for mode, settings in MODES.items():
        least_contrast = 1.5 if mode == "print" else 3.0
        page.open(0, *settings)
        found = [*check_bars(page, ["Clears", "Falls short"], least_contrast), *check_cards(page)]
        found += check_peak(page, 16.5)
        page.open(5, *settings)
        found += [*check_bars(page, list(KINDS), least_contrast), *check_cards(page)]
        found += check_nothing_is_lost(page, marks)
        yield from (f"In {mode}, {problem}." for problem in found)


class QuietFiles(http.server.SimpleHTTPRequestHandler):
    def log_message(self, *_):
        pass


def main():
    names = [os.environ.get("CHROME"), os.environ.get("CHROME_PATH"), "chromium", "google-chrome"]
    program = next((it for it in names if it and shutil.which(it)), None) or sys.exit("This needs Chromium.")
    files = functools.partial(QuietFiles, directory=os.environ["SITE"])
    server = http.server.ThreadingHTTPServer(("127.0.0.1", 0), files)
    threading.Thread(target=server.serve_forever, daemon=True).start()
    with tempfile.TemporaryDirectory(ignore_cleanup_errors=True) as profile:
        # Chromium takes commands on descriptor 3, answers on 4, and quits when they close.
        command = ["sh", "-c", 'exec "$@" 3<&0 4>&1 </dev/null >/dev/null 2>&1', "sh", program]
        flags = ["--headless", "--no-sandbox", "--remote-debugging-pipe", f"--user-data-dir={profile}"]
        with subprocess.Popen(command + flags, stdin=subprocess.PIPE, stdout=subprocess.PIPE) as chromium:
            found = list(problems(Page(chromium, f"http://127.0.0.1:{server.server_port}/")))

    sys.exit("\n".join(found) or 0)


main()
