#!/usr/bin/env python3
# Opens the built page in a Chromium whose settings refuse all site data. A page test can fill the
# storage, but can't take it away.
import functools, http.server, json, os, shutil, signal, subprocess, sys, tempfile, threading, time

WARNING = "This browser won't let the page save anything, so bills will be lost when it's closed."


class Site(http.server.SimpleHTTPRequestHandler):
    def log_message(self, *_):
        pass


class Tab:
    """Speaks the DevTools protocol, which Chromium reads on descriptor 3 and answers on 4."""

    def __init__(self, browser):
        self.browser, self.last_id, self.session = browser, 0, None
        target = self.call("Target.createTarget", url="about:blank")
        self.session = self.call("Target.attachToTarget", flatten=True, **target)["sessionId"]

    def call(self, method, **params):
        self.last_id += 1
        request = {"id": self.last_id, "method": method, "params": params}
        if self.session:
            request["sessionId"] = self.session
        self.browser.stdin.write(json.dumps(request).encode() + b"\0")
        self.browser.stdin.flush()
        while True:
            reply = json.loads(b"".join(iter(self.read_byte, b"\0")))
            if reply.get("id") == self.last_id:
                return reply.get("result") or {}

    def read_byte(self):
        return self.browser.stdout.read(1) or sys.exit("Chromium has stopped.")

    def run(self, script):
        answer = self.call("Runtime.evaluate", expression=script, returnByValue=True)
        return answer.get("result", {}).get("value")

    def wait_for(self, script, wanted):
        deadline = time.monotonic() + 30
        while (found := self.run(script)) != wanted:
            if time.monotonic() > deadline:
                sys.exit(f"{script}\n  gave {found!r}\n  and not {wanted!r}")
            time.sleep(0.1)

    def expect_texts(self, selector, wanted):
        self.wait_for(f"[...document.querySelectorAll('{selector}')].map(it => it.innerText)", wanted)

    def click(self, label):
        self.wait_for(
            f"""[...document.querySelectorAll('button, [role=menuitem]')]
              .filter(it => it.innerText.trim() == '{label}' && it.checkVisibility() && !it.disabled)
              .map(it => it.click()).length""",
            1,
        )

    def start_bill(self, customer):
        self.click("New bill")
        self.wait_for("document.activeElement.ariaLabel", "Customer")
        self.call("Input.insertText", text=customer)
        self.click("Start the bill")
        self.expect_texts(".sheet h1", [customer])


def check(tab, address):
    tab.call("Page.navigate", url=address)
    tab.expect_texts(".bill-number", ["Bill 1"])
    tab.expect_texts(".warnings p", [WARNING])

    tab.start_bill("Shah")
    tab.expect_texts(".bill-number", ["Bill 2"])
    tab.expect_texts(".warnings p", [WARNING])

    # Though nothing can be saved, a bill can be deleted, and its number stays used.
    for label in ["More", "Delete this bill", "Delete"]:
        tab.click(label)
    tab.expect_texts(".bill-number", ["Bill 1"])
    tab.start_bill("Zaveri")
    tab.expect_texts(".bill-number", ["Bill 3"])
    tab.expect_texts(".warnings p", [WARNING])


def main():
    signal.signal(signal.SIGALRM, lambda *_: sys.exit("Chromium took too long."))
    signal.alarm(120)
    chromium = os.environ.get("CHROME") or os.environ.get("CHROME_PATH") or shutil.which("chromium")
    if not chromium:
        sys.exit("Put chromium on the PATH, or set CHROME_PATH.")

    handler = functools.partial(Site, directory=os.environ["SITE"])
    server = http.server.ThreadingHTTPServer(("127.0.0.1", 0), handler)
    threading.Thread(target=server.serve_forever, daemon=True).start()

    with tempfile.TemporaryDirectory(ignore_cleanup_errors=True) as profile:
        os.mkdir(f"{profile}/Default")
        with open(f"{profile}/Default/Preferences", "w") as settings:
            json.dump({"profile": {"default_content_setting_values": {"cookies": 2}}}, settings)

        flags = ["--headless", "--no-sandbox", "--disable-background-networking"]
        flags += ["--remote-debugging-pipe", f"--user-data-dir={profile}"]
        command = ["sh", "-c", 'exec "$@" 3<&0 4>&1 >/dev/null 2>&1', "sh", chromium, *flags]
        with subprocess.Popen(command, stdin=subprocess.PIPE, stdout=subprocess.PIPE) as browser:
            try:
                check(Tab(browser), f"http://127.0.0.1:{server.server_port}/")
            finally:
                browser.terminate()


main()
