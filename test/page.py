"""What the scripts share. They run in real time, so each step waits for what it should find."""
import contextlib
import os
import pathlib
import sys
import time

import chromium

SPACE = {"key": " ", "code": "Space", "windowsVirtualKeyCode": 32}
UP = {"key": "ArrowUp", "code": "ArrowUp", "windowsVirtualKeyCode": 38}
DOWN = {"key": "ArrowDown", "code": "ArrowDown", "windowsVirtualKeyCode": 40}

PLAY_BUTTON = ".controls button"
PATIENCE_SECONDS = 45


def script(name):
    return pathlib.Path(__file__).with_name(name).read_text()


# These can be added together, to make the script that runs before the page does.
MICROPHONE = script("microphone.js")
CLOCKS = script("clocks.js")
HELD_CLOCK = CLOCKS + "clocks.hold();"


@contextlib.contextmanager
def opened(description, first_script, flags=()):
    with chromium.open_tab(os.environ["SITE"], flags) as tab:
        tab.load(first_script)
        wait_until(f"the page opens, {description}", lambda: weight(tab) == 0)
        yield tab


def expect(description, is_true):
    if not is_true:
        sys.exit(f"FAILED: {description}")
    print(f"ok: {description}", flush=True)


def wait_until(description, condition):
    deadline = time.monotonic() + PATIENCE_SECONDS
    while not (is_true := condition()) and time.monotonic() < deadline:
        time.sleep(0.05)
    expect(description, is_true)


def weight(tab):
    return tab.evaluate("parseInt(document.querySelector('.weight')?.textContent)")


def cooks(tab):
    """Their names, from the outermost ring in."""
    rows = "document.querySelectorAll('tbody tr:has(.handful)')"
    return tab.evaluate(f"[...{rows}].map(row => row.cells[0].textContent)")


def your_handfuls(tab):
    cells = "document.querySelector('tbody tr:has(.you)')?.querySelectorAll('.handful') ?? []"
    return tab.evaluate(f"[...{cells}].map(cell => parseInt(cell.textContent))")


def notices(tab):
    return tab.evaluate("[...document.querySelectorAll('[role=alert]')].map(p => p.innerText).join()")


def is_playing(tab):
    return tab.evaluate(f"document.querySelector('{PLAY_BUTTON}').textContent") == "Pause"


def wait_for_drawing(tab):
    for _ in range(3):
        tab.evaluate("new Promise(requestAnimationFrame)")


def let_pass(tab, milliseconds):
    """Moves a held clock on, and waits for the page to show it."""
    tab.evaluate(f"clocks.letPass({milliseconds})")


def pour(tab, grams):
    """This needs a held clock."""
    tab.focus("#pour")
    tab.key_down(SPACE)
    let_pass(tab, 4 * grams)
    tab.key_up(SPACE)


def pour_the_largest_handful(tab):
    """After this there's only room for pinches, so the recipe doesn't depend on timing."""
    tab.focus("#pour")
    tab.key_down(SPACE)
    is_your_turn = "document.querySelector('.caption').textContent.startsWith('Your handful 2')"
    wait_until("holding Space pours", lambda: tab.evaluate(is_your_turn) and weight(tab) == 1020)
    tab.key_up(SPACE)


def tap(tab, times):
    for _ in range(times):
        tab.press_in("#pour", SPACE)
