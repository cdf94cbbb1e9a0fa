#!/usr/bin/env python3
"""Times the built page in Chromium, on the plants that are hardest to plan.

A page test's clock is simulated, so it can't tell how long a press keeps the technician waiting.
"""
import functools
import http.server
import json
import os
import shutil
import subprocess
import sys
import tempfile
import threading

MACHINES = 200

# Several times what a press takes, so that a busy machine passes.
MAX_SECONDS = 4

# What machine n relies on, in each shape of plant.
SHAPES = {
    "unconnected": lambda n: [],
    "tree": lambda n: [n // 8] if n else [],
    "shared core": lambda n: list(range(100)) if n >= 100 else [],
    "densest": lambda n: list(range(n)),
}

EARLY_RESTART = [
    "Begin the shutdown", "The power is cut", "Shut down Machine", "is off", "Restart early",
    "Begin the restart", "Start Machine", "is up", "Compare with before", "Finish",
]

# Opens the plant, if one is given. Returns the seconds from each press until its result is drawn.
DRIVE = """async (labels, plant) => {
  const drawn = () => new Promise(done => requestAnimationFrame(() => setTimeout(done)))
  const pause = () => new Promise(done => setTimeout(done, 600))
  const find = async (selector, pattern) => {
    for (let tries = 0; tries < 50; tries++) {
      await pause()
      const found = [...document.querySelectorAll(selector)]
        .find(it => pattern.test(it.textContent || it.ariaLabel))
      if (found) return found
    }
    throw Error(`nothing matches ${selector} ${pattern}`)
  }

  if (plant) {
    const field = await find('input[type=file]', /^/), files = new DataTransfer()
    files.items.add(new File([JSON.stringify(plant)], 'plant.json'))
    field.files = files.files
    field.dispatchEvent(new Event('change', { bubbles: true }))
  }

  await find('h4', /Machine 0/)
  const times = {}
  for (const label of labels) {
    if (label == 'Recalculate') {
      const field = await find('form input', /^/)
      field.value = '5'
      field.dispatchEvent(new Event('input', { bubbles: true }))
    }

    const button = await find('button', new RegExp(label)), began = performance.now()
    button.click()
    await drawn()
    times[label] = (performance.now() - began) / 1000
  }

  await find('button', /Begin the shutdown/)
  return times
}"""


def plant_with(relies_on):
    """Every machine has a weak battery to itself."""
    numbers = range(MACHINES)
    return {
        "circuits": [{"id": 1000 + n, "name": f"Circuit {n}", "limit": 5000} for n in range(5)],
        "batteries": [
            {"id": 2000 + n, "name": f"UPS {n}", "circuit": 1000 + n % 5,
             "rated_watts": 100, "rated_minutes": 1 + n * 37 % 150}
            for n in numbers
        ],
        "machines": [
            {"id": n, "name": f"Machine {n}", "battery": 2000 + n, "watts": 100,
             "start_watts": 200 + n % 7 * 100, "relies_on": relies_on(n)}
            for n in numbers
        ],
    }


class Chromium:
    """Speaks the DevTools protocol, which Chromium reads from descriptor 3 and writes to 4."""

    def __init__(self, program):
        self.profile = tempfile.mkdtemp()
        flags = ["--headless", "--remote-debugging-pipe", "--disable-background-networking",
                 f"--user-data-dir={self.profile}"]
        if os.geteuid() == 0:
            flags.append("--no-sandbox")  # Chromium has no sandbox for root.
        self.process = subprocess.Popen(
            ["sh", "-c", 'exec "$@" 3<&0 4>&1 >/dev/null 2>&1', "sh", program, *flags],
            stdin=subprocess.PIPE, stdout=subprocess.PIPE)
        self.watchdog = threading.Timer(120, self.process.kill)
        self.watchdog.start()

    def wait_for(self, key, value):
        while True:
            text = b""
            while (byte := self.process.stdout.read(1)) != b"\0":
                if not byte:
                    sys.exit("Chromium stopped, or the page hung.")
                text += byte
            message = json.loads(text)
            if message.get(key) == value:
                return message

    def call(self, method, params, **session):
        message = {"id": 1, "method": method, "params": params, **session}
        self.process.stdin.write(json.dumps(message).encode() + b"\0")
        self.process.stdin.flush()
        return self.wait_for("id", 1)["result"]

    def evaluate(self, address, expression):
        tab = self.call("Target.createTarget", {"url": "about:blank"})
        session = self.call("Target.attachToTarget", {**tab, "flatten": True})
        self.call("Page.navigate", {"url": address}, **session)
        options = {"expression": expression, "awaitPromise": True, "returnByValue": True}
        reply = self.call("Runtime.evaluate", options, **session)
        self.call("Target.closeTarget", tab)
        if "exceptionDetails" in reply:
            sys.exit(reply["result"]["description"])
        return reply["result"].get("value")

    def close(self):
        self.process.terminate()
        self.process.wait()
        self.watchdog.cancel()
        shutil.rmtree(self.profile, ignore_errors=True)


class QuietHandler(http.server.SimpleHTTPRequestHandler):
    def log_message(self, *_):
        pass


def serve():
    """Returns Chromium's program and the built page's address, or skips the test."""
    program = os.environ.get("CHROME_PATH") or shutil.which("chromium")
    if not program:
        with open(os.environ["SKIP_FILE"], "w") as reason:
            reason.write("Chromium wasn't found.")
        sys.exit()

    handler = functools.partial(QuietHandler, directory=os.environ["SITE"])
    server = http.server.ThreadingHTTPServer(("127.0.0.1", 0), handler)
    threading.Thread(target=server.serve_forever, daemon=True).start()
    return program, f"http://127.0.0.1:{server.server_port}/"


def judge(shape, times):
    print(f"{shape}:", ", ".join(f"{label} {took:.2f} s" for label, took in times.items()))
    if max(times.values()) > MAX_SECONDS:
        sys.exit(f"A press took over {MAX_SECONDS} s.")


def main():
    program, address = serve()
    for shape, relies_on in SHAPES.items():
        plant, browser = plant_with(relies_on), Chromium(program)
        try:
            times = browser.evaluate(address, f"({DRIVE})(...{json.dumps([EARLY_RESTART, plant])})")
        finally:
            browser.close()
        judge(shape, times)


if __name__ == "__main__":
    main()
