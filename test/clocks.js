// This runs before the page does, and is the only place where its clocks are faked. The page has
// two, its own and the sound's. Both run true until they're told otherwise, and neither affects the
// audio thread. Times are in milliseconds.
{
  class Clock {
    #stoppedAt = null;
    #ahead = 0;

    constructor(trueTime) {
      this.trueTime = trueTime;
    }

    now() {
      return this.#stoppedAt ?? this.trueTime() + this.#ahead;
    }

    stopAt(time) {
      this.#stoppedAt = time;
    }

    leap(milliseconds) {
      if (this.#stoppedAt === null) this.#ahead += milliseconds;
      else this.#stoppedAt += milliseconds;
    }
  }

  const page = new Clock(performance.now.bind(performance));
  performance.now = () => page.now();

  // This needs microphone.js, and a page that has asked for sound.
  const secondsPlayed = Object.getOwnPropertyDescriptor(BaseAudioContext.prototype, "currentTime").get;
  const sound = new Clock(() => 1000 * secondsPlayed.call(microphone.context));
  const fakeSoundClock = () =>
    Object.defineProperty(microphone.context, "currentTime", { get: () => sound.now() / 1000, configurable: true });

  // A script's first click is on Listen.
  let listenedAt;
  addEventListener("click", () => (listenedAt ??= page.now()), true);

  window.clocks = {
    // The page's time then passes only when it's told to, so that a handful's weight doesn't depend
    // on this machine's speed. Call it before the page starts.
    hold() {
      page.stopAt(0);
    },

    // Moves a held clock on, and waits for the page to show it. The page would take a longer step
    // for a device's sleep.
    async letPass(milliseconds) {
      for (let left = milliseconds; left > 0; left -= 2000) {
        page.leap(Math.min(left, 2000));
        await new Promise(requestAnimationFrame);
        await new Promise(resolve => setTimeout(resolve));
      }
    },

    // The page's clock leaps, and the sound's doesn't.
    leapPage(milliseconds) {
      page.leap(milliseconds);
    },

    // Both leap, which is what a page finds once it has been stuck.
    leapBoth(milliseconds) {
      fakeSoundClock();
      page.leap(milliseconds);
      sound.leap(milliseconds);
    },

    stopBoth() {
      fakeSoundClock();
      page.stopAt(page.now());
      sound.stopAt(sound.now());
    },

    // Both leap to this long after Listen and stop there, so that what the page should show doesn't
    // depend on this machine's speed.
    stickUntil(milliseconds) {
      this.stopBoth();
      this.leapBoth(listenedAt + milliseconds - page.now());
    },

    // This really does stick the page, as a print dialog would, until that much sound has played.
    stickFor(milliseconds) {
      const [until, deadline] = [sound.trueTime() + milliseconds, Date.now() + 45_000];
      while (sound.trueTime() < until && Date.now() < deadline);
    },
  };
}
