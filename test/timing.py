"""Times presses on the built page in Chromium, for the scripts here to share.

A page test's clock is simulated, so it can't tell how long a press keeps the technician waiting.
"""
import contextlib
import functools
import http.server
import json
import os
import shutil
import subprocess
import sys
import tempfile
import threading

# Several times what a press takes, so that a busy machine passes.
MAX_SECONDS = 4

# Opens the plant, if one is given. Returns the seconds from each press until its result is drawn.
DRIVE = """async (labels, plant) => {
  const drawn = () => new Promise(done => requestAnimationFrame(() => setTimeout(done)))
  const pause = () => new Promise(done => setTimeout(done, 600))
  const find = async (selector, pattern) => {
    for (let tries = 0; tries < 50; tries++) {
      await pause()
      const found = [...document.querySelectorAll(selector)]
        .find(it => pattern.test(it.textContent || it.ariaLabel))
      if (found) return found
    }
    throw Error(`nothing matches ${selector} ${pattern}`)
  }

  if (plant) {
    const field = await find('input[type=file]', /^/), files = new DataTransfer()
    files.items.add(new File([JSON.stringify(plant)], 'plant.json'))
    field.files = files.files
    field.dispatchEvent(new Event('change', { bubbles: true }))
  }

  await find('h4', /Machine 0/)
  const times = {}
  for (const label of labels) {
    if (label == 'Recalculate') {
      const field = await find('form input', /^/)
      field.value = '5'
      field.dispatchEvent(new Event('input', { bubbles: true }))
    }

    const button = await find('button', new RegExp(label)), began = performance.now()
    button.click()
    await drawn()
    times[label] = (performance.now() - began) / 1000
  }

  await find('button', /Begin the shutdown/)
  return times
}"""

# Replaces what the page has saved.
STORE = """saved => {
  const key = Object.keys(localStorage).find(it => it.endsWith('power-down'))
  localStorage.setItem(key, JSON.stringify(saved))
}"""

# Counts how often the page stalls in three seconds of being left alone.
STALLS = """async () => {
  let stalls = 0
  for (let waits = 0; waits < 60; waits++) {
    const began = performance.now()
    await new Promise(done => setTimeout(done, 50))
    if (performance.now() - began > 400) stalls++
  }
  return stalls
}"""


class Chromium:
    """Speaks the DevTools protocol, which Chromium reads from descriptor 3 and writes to 4."""

    def __init__(self, program):
        self.profile = tempfile.mkdtemp()
        flags = ["--headless", "--remote-debugging-pipe", "--disable-background-networking",
                 f"--user-data-dir={self.profile}"]
        if os.geteuid() == 0:
            flags.append("--no-sandbox")  # Chromium has no sandbox for root.
        self.process = subprocess.Popen(
            ["sh", "-c", 'exec "$@" 3<&0 4>&1 >/dev/null 2>&1', "sh", program, *flags],
            stdin=subprocess.PIPE, stdout=subprocess.PIPE)
        self.watchdog = threading.Timer(120, self.process.kill)
        self.watchdog.start()

    def wait_for(self, key, value):
        while True:
            text = b""
            while (byte := self.process.stdout.read(1)) != b"\0":
                if not byte:
                    sys.exit("Chromium stopped, or the page hung.")
                text += byte
            message = json.loads(text)
            if message.get(key) == value:
                return message

    def call(self, method, params, **session):
        message = {"id": 1, "method": method, "params": params, **session}
        self.process.stdin.write(json.dumps(message).encode() + b"\0")
        self.process.stdin.flush()
        return self.wait_for("id", 1)["result"]

    def evaluate(self, address, expression):
        tab = self.call("Target.createTarget", {"url": "about:blank"})
        session = self.call("Target.attachToTarget", {**tab, "flatten": True})
        self.call("Page.navigate", {"url": address}, **session)
        options = {"expression": expression, "awaitPromise": True, "returnByValue": True}
        reply = self.call("Runtime.evaluate", options, **session)
        self.call("Target.closeTarget", tab)
        if "exceptionDetails" in reply:
            sys.exit(reply["result"]["description"])
        return reply["result"].get("value")

    def close(self):
        self.process.terminate()
        self.process.wait()
        self.watchdog.cancel()
        shutil.rmtree(self.profile, ignore_errors=True)


class QuietHandler(http.server.SimpleHTTPRequestHandler):
    def log_message(self, *_):
        pass


@functools.cache
def serve():
    """Returns the built page's address."""
    handler = functools.partial(QuietHandler, directory=os.environ["SITE"])
    server = http.server.ThreadingHTTPServer(("127.0.0.1", 0), handler)
    threading.Thread(target=server.serve_forever, daemon=True).start()
    return f"http://127.0.0.1:{server.server_port}/"


def find_chromium():
    """Returns Chromium's program, or skips the test."""
    program = os.environ.get("CHROME_PATH") or shutil.which("chromium")
    if not program:
        with open(os.environ["SKIP_FILE"], "w") as reason:
            reason.write("Chromium wasn't found.")
        sys.exit()
    return program


class Page:
    """The built page. Each call opens it in a new tab, which finds what the last one saved."""

    def __init__(self, title, browser):
        self.title, self.browser = title, browser

    def call(self, function, *arguments):
        return self.browser.evaluate(serve(), f"({function})(...{json.dumps(arguments)})")

    def store(self, saved):
        # The page has to have saved something, for STORE to find its key.
        self.call(DRIVE, [], saved["plant"])
        self.call(STORE, saved)

    def time(self, presses, plant=None):
        """Opens the plant, if one is given, and fails if any of the presses is too slow."""
        times = self.call(DRIVE, presses, plant)
        print(f"{self.title}:", ", ".join(f"{label} {took:.2f} s" for label, took in times.items()))
        if max(times.values()) > MAX_SECONDS:
            sys.exit(f"A press took over {MAX_SECONDS} s.")

    def count_stalls(self):
        return self.call(f"() => ({DRIVE})([]).then({STALLS})")


@contextlib.contextmanager
def fresh_page(title):
    """The page in a Chromium of its own, with nothing saved."""
    with contextlib.closing(Chromium(find_chromium())) as browser:
        yield Page(title, browser)
