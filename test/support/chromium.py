"""Opens the built page in a real Chromium, and drives it over its DevTools pipe."""
import contextlib, fcntl, functools, http.server, json, os, shutil, subprocess, sys, tempfile
import threading, time


class QuietHandler(http.server.SimpleHTTPRequestHandler):
    def log_message(self, *_):
        pass


def serve_site():
    """Serves the built site until the script ends, and returns its address."""
    handler = functools.partial(QuietHandler, directory=os.environ["SITE"])
    server = http.server.ThreadingHTTPServer(("127.0.0.1", 0), handler)
    threading.Thread(target=server.serve_forever, daemon=True).start()
    return "http://%s:%d/" % server.server_address


class Browser:
    def __init__(self, commands, replies):
        self.commands, self.replies = commands, replies
        self.unread, self.last_id = b"", 0

    def call(self, method, session={}, **params):
        self.last_id += 1
        command = {"id": self.last_id, "method": method, "params": params, **session}
        os.write(self.commands, json.dumps(command).encode() + b"\0")
        while True:
            while b"\0" not in self.unread:
                self.unread += os.read(self.replies, 65536) or sys.exit("Chromium has quit")
            message, self.unread = self.unread.split(b"\0", 1)
            reply = json.loads(message)
            if reply.get("id") == self.last_id:
                return reply["result"] if "result" in reply else sys.exit(f"{method}: {reply}")

    def open_tab(self, address, first_script):
        tab = Tab(self, self.call("Target.createTarget", url="about:blank")["targetId"])
        tab.call("Page.enable")
        tab.call("Page.addScriptToEvaluateOnNewDocument", source=first_script)
        tab.visit(address)
        return tab


class Tab:
    def __init__(self, browser, target):
        self.browser = browser
        self.session = browser.call("Target.attachToTarget", flatten=True, targetId=target)

    def call(self, method, **params):
        return self.browser.call(method, self.session, **params)

    def evaluate(self, script):
        reply = self.call("Runtime.evaluate", expression=script, returnByValue=True)
        return reply["result"].get("value")

    def finish(self, script):
        """Runs a script that gives a promise, and waits for that."""
        self.call("Runtime.evaluate", expression=script, awaitPromise=True)

    def wait_until(self, script, complaint, seconds=60):
        deadline = time.monotonic() + seconds
        while not self.evaluate(script):
            if time.monotonic() > deadline:
                sys.exit(complaint)
            time.sleep(0.05)

    def visit(self, address):
        self.evaluate("window.isLeft = true")
        self.call("Page.navigate", url=address)
        self.wait_until("!window.isLeft && !!document.querySelector('main')", "The page didn't load.")

    def reload(self):
        self.visit(self.evaluate("location.href"))


@contextlib.contextmanager
def open_page(address, first_script, more_flags=()):
    """A new browser on the page, which has had no press yet. `first_script` runs before it."""
    names = [os.environ.get("CHROME_PATH"), os.environ.get("CHROME")]
    names += ["chrome-headless-shell", "chromium", "chromium-browser", "google-chrome"]
    program = next(filter(None, map(shutil.which, filter(None, names))), None)
    program or sys.exit("This needs Chromium, on PATH or in CHROME_PATH.")

    # Chromium reads its commands from descriptor 3, and replies on 4.
    (its_input, commands), (replies, its_output) = os.pipe(), os.pipe()

    def connect():
        ends = [fcntl.fcntl(end, fcntl.F_DUPFD, 10) for end in (its_input, its_output)]
        os.dup2(ends[0], 3)
        os.dup2(ends[1], 4)

    with tempfile.TemporaryDirectory(ignore_cleanup_errors=True) as profile:
        # Its sandbox can't start in a container, and it only loads this project's own page.
        flags = ["--headless", "--no-sandbox", "--remote-debugging-pipe", "--window-size=1280,900"]
        flags += ["--autoplay-policy=document-user-activation-required", "--mute-audio"]
        browser = subprocess.Popen(
            [program, f"--user-data-dir={profile}", *flags, *more_flags],
            preexec_fn=connect, close_fds=False, stderr=subprocess.DEVNULL,
        )
        os.close(its_input)
        os.close(its_output)
        try:
            yield Browser(commands, replies).open_tab(address, first_script)
        finally:
            browser.terminate()
            browser.wait()
