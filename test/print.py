#!/usr/bin/env python3
"""Has Chromium print the built site to a PDF, and measures the labels in it.

A page test can't do this, since it never splits a printout into pieces of paper.
"""
import base64, functools, http.server, json, os, re, shutil, subprocess, sys, tempfile, threading, zlib

MM_PER_POINT = 25.4 / 72

# Helpers for the steps below, which run in the page. Print has to find every picture loaded.
HELPERS = """
  window.named = name => [...document.querySelectorAll('button, label')]
    .find(it => (it.ariaLabel ?? it.textContent).trim().replace(/mm$|A4Letter$/, '') == name)
  window.until = async test => { while (!test()) await new Promise(go => setTimeout(go, 20)) }
  window.press = async name => { await until(() => named(name)); named(name).click() }
  window.enter = async (name, value) => {
    await until(() => named(name))
    const field = named(name).control
    field.value = value
    for (const kind of ['input', 'change']) field.dispatchEvent(new Event(kind, {bubbles: true}))
  }
  window.pressPrint = () => new Promise(done => {
    window.print = () => done([...document.querySelectorAll('.printout img')].filter(it => it.naturalWidth).length)
    press('Print')
  })
"""


class Browser:
    def __init__(self, program, profile):
        # Chromium reads its orders from file 3, and answers on file 4.
        self.process = subprocess.Popen(
            ["sh", "-c", 'exec "$@" 3<&0 4>&1 >/dev/null 2>&1', "sh", program, "--headless",
             "--no-sandbox", "--remote-debugging-pipe", "--user-data-dir=" + profile],
            stdin=subprocess.PIPE, stdout=subprocess.PIPE)
        self.unread, self.session = b"", {}

    def open(self, address):
        target = self.call("Target.createTarget", url="about:blank")
        self.session = self.call("Target.attachToTarget", flatten=True, **target)
        self.call("Page.enable")
        self.call("Page.navigate", url=address)
        while self.receive().get("method") != "Page.loadEventFired":
            pass

    def receive(self):
        pieces = [self.unread]
        while b"\0" not in pieces[-1]:
            pieces.append(self.process.stdout.read1() or sys.exit("Chromium stopped or hung"))
        message, self.unread = b"".join(pieces).split(b"\0", 1)
        return json.loads(message)

    def call(self, method, **params):
        order = {"id": 1, "method": method, "params": params, **self.session}
        self.process.stdin.write(json.dumps(order).encode() + b"\0")
        self.process.stdin.flush()
        while "id" not in (answer := self.receive()):
            pass
        assert "result" in answer and "exceptionDetails" not in answer["result"], answer
        return answer["result"]

    def run(self, script):
        answer = self.call("Runtime.evaluate", expression=script, replMode=True, returnByValue=True)
        return answer["result"].get("value")


def pages_of(pdf):
    """Each page's size, and the box of each picture on it, in millimetres from its top left."""
    for page in re.findall(rb"<</Type /Page\n.*?endobj", pdf, re.S):
        size = [float(n) * MM_PER_POINT for n in re.search(rb"/MediaBox \[0 0 (\S+) (\S+)\]", page).groups()]
        number = re.search(rb"/Contents (\d+)", page)[1]
        start = re.search(rb"\n" + number + rb" 0 obj\n.*?stream\n", pdf, re.S).end()
        drawing = zlib.decompressobj().decompress(pdf[start:]).decode("latin-1")
        scale = float(drawing.split()[0]) * MM_PER_POINT
        boxes = []
        for matrix in re.findall(r"^(.*) cm\n(?:.* (?:rg|gs)\n)*/X\d+ Do", drawing, re.M):
            a, b, c, d, x, y = [float(n) * scale for n in matrix.split()]
            boxes.append([x + min(a + c, 0), y + min(b + d, 0), abs(a + c), abs(b + d)])
        yield size, boxes


def is_near(found, expected, within):
    return all(abs(a - b) < within for a, b in zip(found, expected))


def check(browser, bottles, width, page, paper, lefts, tops, label):
    browser.run(f"await enter('Bottles', {bottles}); await enter('Label width', {width}); await enter('Page', '{page}')")
    assert browser.run("await pressPrint()") == bottles
    pdf = base64.b64decode(browser.call("Page.printToPDF", preferCSSPageSize=True)["data"])
    places = [[left, top, *label] for top in tops for left in lefts]
    counts = [min(len(places), bottles - done) for done in range(0, bottles, len(places))]
    pages = list(pages_of(pdf))
    assert [len(boxes) for _, boxes in pages] == counts, pages
    for size, boxes in pages:
        # Chromium rounds the paper's size, but not what's on it.
        assert is_near(size, paper, 0.2), size
        assert all(is_near(box, place, 0.02) for box, place in zip(boxes, places)), boxes
    print(f"{bottles} labels of {width} mm on {page}: {len(pages)} pages, {len(pdf) // 1000} KB")


def main():
    named = os.environ.get("CHROME") or os.environ.get("CHROME_PATH")
    names = ["chrome-headless-shell", "chromium", "chromium-browser", "google-chrome"]
    program = named or next(filter(None, map(shutil.which, names)), None) or sys.exit("This needs Chromium.")
    files = functools.partial(http.server.SimpleHTTPRequestHandler, directory=os.environ["SITE"])
    server = http.server.ThreadingHTTPServer(("127.0.0.1", 0), files)
    threading.Thread(target=server.serve_forever, daemon=True).start()
    with tempfile.TemporaryDirectory(ignore_cleanup_errors=True) as profile:
        browser = Browser(program, profile)
        watchdog = threading.Timer(240, browser.process.kill)
        watchdog.start()
        try:
            browser.open(f"http://127.0.0.1:{server.server_port}/")
            browser.run(HELPERS)
            for name in ["Hop yard", "Finish growing", "Print labels", "Number the bottles"]:
                browser.run(f"await press('{name}')")
            a4, letter = (210, 297), (215.9, 279.4)
            check(browser, 48, 90, "a4", a4, [12, 75, 138], [10.5, 103.5, 196.5], (60, 90))
            check(browser, 49, 90, "letter", letter, [16.45, 109.45], [15.2, 78.2, 141.2, 204.2], (90, 60))
            check(browser, 16, 67, "a4", a4, [11.17, 58.83, 106.5, 154.17], [10, 80, 150, 220], (44.67, 67))
            check(browser, 200, 190, "a4", a4, [10], [20.33, 150], (190, 126.67))
        finally:
            watchdog.cancel()
            browser.process.terminate()
            browser.process.wait()


main()
