#!/usr/bin/env python3
"""Presses the page's buttons through Chromium's accessibility interface, as a screen reader does.

Only an extension can reach that interface, so this writes one and loads it.
"""
import contextlib
import hashlib
import json
import pathlib
import sys
import tempfile

sys.dont_write_bytecode = True
from page import HELD_CLOCK, cooks, expect, is_playing, let_pass, opened, pour, tap, wait_until
from page import your_handfuls

MANIFEST = {
    "manifest_version": 3,
    "name": "Screen reader",
    "version": "1",
    "automation": {"desktop": True},
    "background": {"service_worker": "reader.js"},
}

# The interface learns of a change a moment after the page makes it.
READER = """
chrome.automation.getDesktop(desktop => self.desktop = desktop);
self.press = name => {
  const roles = ["button", "toggleButton", "switch", "image"];
  const node = roles.flatMap(role => desktop.findAll({ role })).find(node => node.name == name);
  node?.doDefault();
  return node != undefined;
};
"""

WATCHER = """
window.clicks = 0;
addEventListener("click", () => clicks++, true);
window.nameOf = element => element.ariaLabel ?? element.textContent.replace(/[↑↓]/, "").trim();
"""


class Reader:
    def __init__(self, tab, extension_id):
        def workers():
            targets = tab.call_browser("Target.getTargets")["targetInfos"]
            return [target for target in targets if extension_id in target["url"]]

        wait_until("the extension starts", workers)
        self.tab = tab
        self.session = tab.attach(workers()[0])
        wait_until("it sees the desktop", lambda: tab.evaluate("!!self.desktop", self.session))

    def press(self, name):
        clicks = self.tab.evaluate("clicks")
        pressing = f"press({json.dumps(name)})"
        wait_until(f"it finds {name}", lambda: self.tab.evaluate(pressing, self.session))
        wait_until("and presses it", lambda: self.tab.evaluate("clicks") == clicks + 1)
        let_pass(self.tab, 500)

    def focused(self):
        return self.tab.evaluate("nameOf(document.activeElement)")

    def press_focused(self):
        self.press(self.focused())


@contextlib.contextmanager
def opened_with_reader():
    with tempfile.TemporaryDirectory() as name:
        folder = pathlib.Path(name).resolve()
        (folder / "manifest.json").write_text(json.dumps(MANIFEST))
        (folder / "reader.js").write_text(READER)

        # Chromium names an extension after its folder.
        digits = hashlib.sha256(bytes(folder)).hexdigest()[:32]
        extension_id = "".join(chr(ord("a") + int(digit, 16)) for digit in digits)
        flags = [
            f"--load-extension={folder}",
            f"--allowlisted-extension-id={extension_id}",
            "--force-renderer-accessibility",
        ]
        with opened("with a screen reader", HELD_CLOCK + WATCHER, flags) as tab:
            yield tab, Reader(tab, extension_id)


def check_tuning(tab, reader):
    pour(tab, 200)
    tab.focus("[aria-keyshortcuts=ArrowUp]")
    for _ in range(4):
        reader.press_focused()
    handfuls = your_handfuls(tab)
    expect(f"four presses add four grams: {handfuls}", handfuls == [204])
    expect("the focus is still on A gram more", reader.focused() == "A gram more")


def check_first_screen(tab, reader):
    for selector, state in [("button.cook", "ariaPressed"), ("[role=switch]", "ariaChecked")]:
        tab.focus(selector)
        for is_on in ["true", "false"]:
            reader.press_focused()
            shown = tab.evaluate(f"document.querySelector('{selector}').{state}")
            expect(f"{state} is {is_on}, with no music", shown == is_on and not is_playing(tab))

    tab.focus(".controls button")
    reader.press_focused()
    expect("Listen starts the music", is_playing(tab))
    reader.press_focused()
    expect("the next press pauses it", not is_playing(tab) and cooks(tab) == ["Agnes"])


def check_every_button(tab, reader):
    """It finds them on the page, so that one that's added later is checked too."""
    tap(tab, 7)
    let_pass(tab, 15_000)
    pour(tab, 200)

    # A recipe loads the page afresh, and your own name can't be chosen in your turn.
    names = tab.evaluate("""{
      window.buttons = [...document.querySelectorAll("button:not(#pour, .recipe, :has(.you))")];
      buttons.map((button, place) => (button.dataset.place = place, nameOf(button)));
    }""")
    expect(f"it finds the buttons: {names}", len(names) >= 6)
    for place, name in enumerate(names):
        for hand in [tab.click, tab.touch]:
            clicks = tab.evaluate("clicks")
            hand(f"[data-place='{place}']")
            wait_until(f"a {hand.__name__} reaches {name}", lambda: tab.evaluate("clicks") > clicks)
            expect("and Space would pour", reader.focused() == "Hold to pour")

            reader.press(tab.evaluate(f"nameOf(buttons[{place}])"))
            is_kept = tab.evaluate(f"document.activeElement == buttons[{place}]")
            expect(f"the interface's press leaves the focus on {name}", is_kept)

    reader.press("Agnes")
    for name in ["Hear everyone", tab.evaluate("nameOf(document.querySelector('#glass'))")]:
        reader.press(name)
        expect(f"{name} doesn't hand it to the pour button", reader.focused() != "Hold to pour")
    expect("none of that poured", your_handfuls(tab) == [200])


def check_pouring(tab, reader):
    for _ in range(2):
        reader.press("Hold to pour")
    expect("each press of Hold to pour is a pinch", your_handfuls(tab) == [30, 30])


for check in [check_tuning, check_first_screen, check_every_button, check_pouring]:
    with opened_with_reader() as (tab, reader):
        check(tab, reader)
