"""What the scripts share. They run in real time, so each step waits for what it should find."""
import contextlib
import os
import pathlib
import sys
import time

import chromium

SPACE = {"key": " ", "code": "Space", "windowsVirtualKeyCode": 32}

PLAY_BUTTON = ".controls button"
PATIENCE_SECONDS = 45

MICROPHONE = pathlib.Path(__file__).with_name("microphone.js").read_text()


@contextlib.contextmanager
def opened(description, first_script):
    with chromium.open_tab(os.environ["SITE"]) as tab:
        tab.load(first_script)
        wait_until(f"the page opens, {description}", lambda: weight(tab) == 0)
        yield tab


def wait_until(description, condition):
    deadline = time.monotonic() + PATIENCE_SECONDS
    while not condition():
        if time.monotonic() > deadline:
            sys.exit(f"FAILED: {description}")
        time.sleep(0.05)
    print(f"ok: {description}", flush=True)


def weight(tab):
    return tab.evaluate("parseInt(document.querySelector('.weight')?.textContent)")
