# Reviews

## 2027-01-08, at 7759640

I drove the built page in Chromium with its own keyboard, mouse, touch and accessibility input. There was no real screen reader, voice control or phone, and nothing was judged by ear.

These held up:
- 60 random turns (about 4000 steps) of pouring, tuning, pausing, choosing and waiting, against a model written from README.md and the ticket.
- The pitch of tuned notes at the speaker, a held arrow, and the unison after a tuned bowl.
- A crowd of 28, the eleventh saved bowl, two tabs that fill a bowl together, refused and full storage, Back after choosing a recipe, and ten odd links.
- The pour button's place under the longest captions, at 19 sizes from 280 to 1920 px wide.

### Bugs

Both show when a button is pressed through Chromium's accessibility interface, which is there for screen readers and voice controls. To do that, load an extension whose manifest has `"automation": {"desktop": true}`, start Chromium with `--load-extension`, `--allowlisted-extension-id` and `--force-renderer-accessibility`, and call `doDefault()` on the button's node from `chrome.automation`. The page gets a `pointerdown`, a `pointerup` and a `click` whose `detail` is 1, all at once.

**1. A screen reader's second press of "A gram more" pours a handful.**
- Input: pour a handful, which came to 217 g. Put the focus on "A gram more". Press the focused button four times through the accessibility interface.
- Right: your row is 221, as four presses of Enter add four grams. The ticket says that the buttons "do the same for a finger or a screen reader".
- Seen: the first press gives 218, and the focus jumps to "Hold to pour". The other three pour, so the row is 218 30 30 30. Those pinches can't be taken back, and the first handful can no longer be tuned.
- The same happens on a cook's name, "Sing the original" and "Listen". On the first screen, pressing Agnes's name twice should single her out and then end that, in silence. Instead the second press starts the music and your turn, with 30 g.

**2. Through the accessibility interface, "Hold to pour" only ever pours a pinch.**
- Input: on the first screen, press "Hold to pour" that way, and again 0.8 seconds later.
- Right: one handful of about 200 g. README.md says that a bare click, "as some voice controls send, takes hold, and the next lets go". The owner asked for that so that someone who works the page by voice can pour (f455384, fault 1 and case 5).
- Seen: two handfuls, 30 30. A script's `element.click()` does take hold.

### For the owner to decide

- **Should tuning on a stuck page count from when you pressed?** Pour a handful, and have the page stick for ten seconds. Four presses of Up in the second of those seconds are all lost, and the old hand has poured two more handfuls. The choir has already sung that help. After three seconds stuck, all four count.
- **Should a hold on a stuck page keep its length?** Hold Space for 0.8 seconds while the page is stuck for three. That pours 30 g and not 200.
- **Should the others fade while you tune?** Pour 200 g on the first screen, and go on tuning for 150 seconds. Agnes is silent and her ring is gone, so there's nobody to tune to. If she was singled out, her row is still bright.
- **Should choosing a recipe drop the bowls that couldn't be saved?** With storage full, fill four bowls and choose one from the list. The list is then empty, and your own recipe is sung by "A friend". README.md says so, but the notice only warns of "your last bowl".
- **Should pouring take the arrows back from the volume slider?** Click the slider, pour with Space, and press Up four times. The volume rises by four, and the handful stays. After a click on any button, they'd tune.
- **Should Shift and Space press a tuning button?** Shift makes an arrow ten grams, but with the focus on "A gram more", Shift and Space pours a pinch.
