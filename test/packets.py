#!/usr/bin/env python3
"""Holds each packet in the built page, and checks that all five are in view and its print can be read.

This is a script because a page test can't set the size of the browser's text. To try more
screens for each spring, set RANDOM_SCREENS.
"""
import functools
import http.server
import json
import os
import random
import shutil
import subprocess
import sys
import tempfile
import threading
import time

# Holds each packet in turn at the foot of the page, and lists what's wrong.
FIND_FAULTS = """async () => {
  const tick = () => new Promise(done => setTimeout(done));
  const box = element => element.getBoundingClientRect();
  const page = document.documentElement, packets = [...document.querySelectorAll(".packet")];
  const faults = packets.length == 5 ? [] : ["there aren't five packets"];
  for (const packet of packets) {
    packet.click();
    while (packet.ariaPressed != "true") await tick();
    scrollTo(0, page.scrollHeight);
    if (page.scrollWidth > page.clientWidth) faults.push("the page scrolls sideways");
    if (packet.offsetTop != packets[0].offsetTop) faults.push("the packets aren't in one row");
    if (box(packet).left < 0 || box(packet).right > page.clientWidth) {
      faults.push("a packet is off the screen");
    }

    const texts = document.createTreeWalker(packet, NodeFilter.SHOW_TEXT), range = new Range();
    while (texts.nextNode()) {
      const text = texts.currentNode, holder = text.parentElement;
      if (!text.data.trim() || holder.closest(".sr-only")) continue;
      let paper = holder;
      while (getComputedStyle(paper).backgroundColor == "rgba(0, 0, 0, 0)") {
        paper = paper.parentElement;
      }

      range.selectNode(text);
      const lines = [...range.getClientRects()], edge = box(paper);
      if (!lines.length) faults.push(`"${text.data}" is hidden`);
      for (const line of lines) {
        // A line's box is taller than its letters.
        const top = line.top + line.height / 4, bottom = line.bottom - line.height / 4;
        const corners = [line.left + 1, line.right - 1].flatMap(x => [[x, top], [x, bottom]]);
        if (line.left < edge.left || line.right > edge.right || top < edge.top || bottom > edge.bottom) {
          faults.push(`"${text.data}" runs out of its box`);
        } else if (corners.some(([x, y]) => !holder.contains(document.elementFromPoint(x, y)))) {
          faults.push(`"${text.data}" is covered or off the screen`);
        }
      }
    }
  }

  packets.at(-1).click();
  await tick();
  return [...new Set(faults)];
}"""


class Tab:
    """A tab of Chromium, which takes commands on descriptor 3 and answers on 4."""

    def __init__(self, chromium, profile):
        flags = ["--headless", "--no-sandbox", "--remote-debugging-pipe", f"--user-data-dir={profile}"]
        self.browser = subprocess.Popen(
            ["sh", "-c", 'exec "$@" 3<&0 4>&1 >/dev/null 2>&1', "sh", chromium, *flags],
            stdin=subprocess.PIPE,
            stdout=subprocess.PIPE,
        )
        self.unread, self.session = b"", {}
        target = self.call("Target.createTarget", url="about:blank")
        self.session = self.call("Target.attachToTarget", flatten=True, **target)
        self.call("Page.enable")
        self.call("Emulation.setEmulatedMedia", features=[{"name": "prefers-reduced-motion", "value": "reduce"}])

    def call(self, method, **params):
        command = {"id": 1, "method": method, "params": params, **self.session}
        self.browser.stdin.write(json.dumps(command).encode() + b"\0")
        self.browser.stdin.flush()
        while True:
            while b"\0" not in self.unread:
                self.unread += self.browser.stdout.read1() or sys.exit("Chromium has gone")
            message, self.unread = self.unread.split(b"\0", 1)
            reply = json.loads(message)
            if "id" in reply:
                return reply["result"] if "result" in reply else sys.exit(str(reply))

    def run(self, code):
        reply = self.call("Runtime.evaluate", expression=code, awaitPromise=True, returnByValue=True)
        if "exceptionDetails" in reply:
            sys.exit(str(reply))
        return reply["result"].get("value")

    def wait_until(self, condition):
        deadline = time.monotonic() + 60
        while not self.run(condition):
            if time.monotonic() > deadline:
                sys.exit(f"this never came true: {condition}")
            time.sleep(0.02)

    def open(self, url, save):
        text = json.dumps(json.dumps(save))
        script = self.call(
            "Page.addScriptToEvaluateOnNewDocument",
            source=f"localStorage.farm = window.opened = {text}",
        )
        self.call("Page.navigate", url=url)
        self.wait_until(f"window.opened == {text} && !!document.querySelector('.packet')")
        self.call("Page.removeScriptToEvaluateOnNewDocument", **script)

    def resize(self, width, height, text_size):
        self.call("Emulation.setDeviceMetricsOverride", width=width, height=height, deviceScaleFactor=1, mobile=False)
        self.call("Emulation.setScrollbarsHidden", hidden=width < 560)
        self.call("Page.setFontSizes", fontSizes={"standard": text_size})
        self.wait_until(
            f"innerWidth == {width} && getComputedStyle(document.documentElement).fontSize == '{text_size}px'"
        )

    def close(self):
        self.browser.stdin.close()
        self.browser.wait()


def spring(year, more_moves=()):
    """Farm 28 in this year's spring, played plainly with every earlier order taken."""
    with open("site/src/old_saves/farm_28.json") as file:
        played = json.load(file)["moves"]
    starts = [0] + [at + 1 for at, move in enumerate(played) if move == "end_year"]
    return {"farm": 28, "version": "with_near_misses", "moves": played[: starts[year - 1]] + list(more_moves)}


def cases(random_screens):
    yield "year 4", spring(4), [(1366, 768, 24), (390, 800, 24)]

    # Between them, these springs have every crop, with and without its tags. Each gets the narrowest
    # screen, both sides of a change in the layout, and others at random.
    rng = random.Random(1)
    edges = [(560, 16), (900, 16), (1023, 16), (1100, 24), (1151, 18), (1263, 24)]
    for year in range(1, 13):
        planted = ["take_order"] + [{"place": [(year + field) % 5, field]} for field in range(4)]
        edge, text_size = edges[year % len(edges)]
        screens = [(360, 640, size) for size in (16, 17, 24)] + [(edge, 768, text_size), (edge + 1, 768, text_size)]
        for _ in range(random_screens):
            screens.append((rng.randint(360, 1500), rng.choice([390, 768, 1180]), rng.randint(12, 24)))
        yield f"year {year}, planted", spring(year, planted), screens


class Files(http.server.SimpleHTTPRequestHandler):
    def log_message(self, *_):
        pass


def main():
    chromium = os.environ.get("CHROME_PATH") or shutil.which("chromium") or sys.exit("this needs Chromium")
    files = functools.partial(Files, directory=os.environ["SITE"])
    server = http.server.ThreadingHTTPServer(("127.0.0.1", 0), files)
    threading.Thread(target=server.serve_forever, daemon=True).start()
    failures = 0
    with tempfile.TemporaryDirectory(ignore_cleanup_errors=True) as profile:
        tab = Tab(chromium, profile)
        try:
            for name, save, screens in cases(int(os.environ.get("RANDOM_SCREENS", 1))):
                tab.open(f"http://127.0.0.1:{server.server_port}/", save)
                for width, height, text_size in screens:
                    tab.resize(width, height, text_size)
                    if faults := tab.run(f"({FIND_FAULTS})()"):
                        print(f"{name}, {width} by {height}, {text_size}-pixel text: {'; '.join(faults)}")
                        failures += 1
        finally:
            tab.close()
    sys.exit(1 if failures else 0)


main()
