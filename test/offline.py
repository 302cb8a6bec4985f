#!/usr/bin/env python3
"""Keeps the page from loading its sound, and listens for it once the connection is back."""
import sys
import threading

sys.dont_write_bytecode = True
from hearing import wait_for_note, wait_for_rest
from page import HELD_CLOCK, MICROPHONE, PATIENCE_SECONDS, PLAY_BUTTON, SPACE, expect, let_pass
from page import notices, opened, tap, wait_until, weight

LOAD_COUNTER = """{
  window.loadsEnded = 0;
  const addModule = Worklet.prototype.addModule;
  Worklet.prototype.addModule = function (address) {
    return addModule.call(this, address).finally(() => setTimeout(() => loadsEnded++));
  };
}"""

FIRST_SCRIPT = MICROPHONE + HELD_CLOCK + LOAD_COUNTER


def drop_connection(request):
    request.close_connection = True


def refuse(request):
    request.send_error(503)


def cut_short(request):
    request.wfile.write(b"HTTP/1.0 200 OK\r\nContent-Type: text/javascript\r\n")
    request.wfile.write(b"Content-Length: 9999\r\n\r\n// ")


def pause_and_listen(tab):
    for _ in ["Pause", "Listen"]:
        tab.press_in(PLAY_BUTTON, SPACE)


def listen_after_a_rest(tab):
    tab.press_in(PLAY_BUTTON, SPACE)
    wait_for_rest(tab, "the sound rests")
    wait_for_notice(tab)
    tab.press_in(PLAY_BUTTON, SPACE)


def pour_a_pinch(tab):
    tap(tab, 1)


def wait_for_notice(tab):
    wait_until("a notice comes", lambda: notices(tab))
    notice = notices(tab)
    is_helpful = "couldn’t be loaded" in notice and "Listen" in notice and "browser" not in notice
    expect(f"it says what to do, and doesn't blame the browser: {notice}", is_helpful)


def check_trying_again(tab, fault, try_again, failures):
    tab.server.fault = fault
    tab.press_in(PLAY_BUTTON, SPACE)
    wait_for_notice(tab)
    let_pass(tab, 3200)
    expect("the window plays", weight(tab) == 316)

    for failed in range(1, failures):
        try_again(tab)
        wait_until("it tries again", lambda: tab.evaluate("loadsEnded") > failed)
        wait_for_notice(tab)

    tab.server.fault = None
    try_again(tab)

    # That's Agnes's second note, or your own if you've poured.
    cents = weight(tab)
    wait_for_note(tab, f"the choir sings {cents} cents", cents)
    expect("the notice has gone", not notices(tab))


def check_advice(tab):
    tab.server.fault = drop_connection
    tab.press_in(PLAY_BUTTON, SPACE)
    wait_for_notice(tab)
    expect("it says to pause first", notices(tab).endswith("and then press Pause and Listen."))
    tab.press_in(PLAY_BUTTON, SPACE)
    expect("in a pause, it only says to listen", notices(tab).endswith("and then press Listen."))


def check_slow_retry(tab):
    tab.server.fault = drop_connection
    tab.press_in(PLAY_BUTTON, SPACE)
    wait_for_notice(tab)

    is_asked, is_let_through = threading.Event(), threading.Event()

    def hold_back(request):
        is_asked.set()
        is_let_through.wait(PATIENCE_SECONDS)
        request.send_file()

    tab.server.fault = hold_back
    pause_and_listen(tab)
    wait_until("it tries again", is_asked.is_set)
    expect("the notice stays while it does", "couldn’t be loaded" in notices(tab))
    is_let_through.set()
    wait_until("and goes when the sound has loaded", lambda: not notices(tab))


def check_sticking(tab):
    """The sound's clock mustn't go back, since the page relies on it after a gap."""
    tab.server.fault = drop_connection
    tab.press_in(PLAY_BUTTON, SPACE)
    wait_for_notice(tab)
    wait_until("its clock runs", lambda: tab.evaluate("microphone.context.currentTime") > 3)
    tab.press_in(PLAY_BUTTON, SPACE)
    tab.server.fault = None
    tab.evaluate(f"""{{
      document.querySelector("{PLAY_BUTTON}").click();
      clocks.leapPage(2500);
    }}""")
    let_pass(tab, 1)
    let_pass(tab, 2100)
    expect("a page that sticks as it tries again goes on playing", weight(tab) > 0 and not notices(tab))


def check_having_no_sound(tab):
    tab.press_in(PLAY_BUTTON, SPACE)
    wait_until("it says so", lambda: "This browser can’t make the sound" in notices(tab))
    pause_and_listen(tab)
    let_pass(tab, 3200)
    expect("and plays in silence", weight(tab) == 316 and "plays in silence" in notices(tab))


for fault, try_again, failures in [
    (drop_connection, pause_and_listen, 1),
    (drop_connection, pour_a_pinch, 2),
    (refuse, listen_after_a_rest, 1),
    (cut_short, pause_and_listen, 3),
]:
    with opened(f"for {fault.__name__} and {try_again.__name__}", FIRST_SCRIPT) as tab:
        check_trying_again(tab, fault, try_again, failures)

for check in [check_advice, check_slow_retry, check_sticking]:
    with opened("with a microphone", FIRST_SCRIPT) as tab:
        check(tab)

for description, lack in [
    ("with no sound at all", "delete window.AudioContext;"),
    ("with no audio thread", "delete BaseAudioContext.prototype.audioWorklet;"),
    ("refusing to run the sound", "AudioContext.prototype.resume = async () => { throw new DOMException() };"),
]:
    with opened(description, FIRST_SCRIPT + lack) as tab:
        check_having_no_sound(tab)
