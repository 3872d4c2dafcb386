"""Presses the engine's button as voice control or a switch does, through the accessibility tree."""
import contextlib, hashlib, json, os, sys, tempfile, time

from .chromium import Tab, open_page

# DevTools can't act on that tree, but an extension can, if Chromium is told to allow it.
MANIFEST = {
    "name": "Switch",
    "version": "1",
    "manifest_version": 3,
    "automation": {"desktop": True},
    "background": {"service_worker": "switch.js"},
}

WORKER = """
let desktop;
chrome.automation.getDesktop(root => desktop = root);
self.engine = () => desktop?.findAll({role: 'toggleButton'}).find(it => /burn/i.test(it.name));
"""


def find_worker(browser):
    for _ in range(600):
        for target in browser.call("Target.getTargets")["targetInfos"]:
            if target["url"].endswith("/switch.js"):
                return Tab(browser, target["targetId"])
        time.sleep(0.1)
    sys.exit("The switch's extension didn't start. chrome-headless-shell can't run one, so set CHROME_PATH.")


@contextlib.contextmanager
def open_with_switch(address, first_script):
    """Like `open_page`, but also gives a function that does the button's default action."""
    with tempfile.TemporaryDirectory() as folder:
        for name, text in [("manifest.json", json.dumps(MANIFEST)), ("switch.js", WORKER)]:
            with open(os.path.join(folder, name), "w") as file:
                file.write(text)

        # An unpacked extension's id is its folder's hash, in the letters a to p.
        digest = hashlib.sha256(os.path.realpath(folder).encode()).hexdigest()
        extension = "".join(chr(ord("a") + int(digit, 16)) for digit in digest[:32])
        flags = ["--force-renderer-accessibility", f"--load-extension={folder}"]
        flags += [f"--allowlisted-extension-id={extension}"]
        with open_page(address, first_script, flags) as tab:
            worker = find_worker(tab.browser)

            def press_switch():
                tab.evaluate("isClicked = false; onclick = () => { isClicked = true }")
                worker.wait_until("!!self.engine?.()", "The button isn't in the accessibility tree.")
                worker.evaluate("engine().doDefault()")
                tab.wait_until("isClicked", "The switch sent no click.")

            yield tab, press_switch
