# Reviews

## 2027-01-08, at 7759640

I drove the built page in Chromium with its own keyboard, mouse, touch and accessibility input. There was no real screen reader, voice control or phone, and nothing was judged by ear.

These held up:
- 60 random turns (about 4000 steps) of pouring, tuning, pausing, choosing and waiting, against a model written from README.md and the ticket.
- The pitch of tuned notes at the speaker, a held arrow, and the unison after a tuned bowl.
- A crowd of 28, the eleventh saved bowl, two tabs that fill a bowl together, refused and full storage, Back after choosing a recipe, and ten odd links.
- The pour button's place under the longest captions, at 19 sizes from 280 to 1920 px wide.

### Bugs

Both show when a button is pressed through Chromium's accessibility interface, which is there for screen readers and voice controls. To do that, load an extension whose manifest has `"automation": {"desktop": true}`, start Chromium with `--load-extension`, `--allowlisted-extension-id` and `--force-renderer-accessibility`, and call `doDefault()` on the button's node from `chrome.automation`. The page gets a `pointerdown`, a `pointerup` and a `click` whose `detail` is 1, all at once.

**1. A screen reader's second press of "A gram more" pours a handful.**
- Input: pour a handful, which came to 217 g. Put the focus on "A gram more". Press the focused button four times through the accessibility interface.
- Right: your row is 221, as four presses of Enter add four grams. The ticket says that the buttons "do the same for a finger or a screen reader".
- Seen: the first press gives 218, and the focus jumps to "Hold to pour". The other three pour, so the row is 218 30 30 30. Those pinches can't be taken back, and the first handful can no longer be tuned.
- The same happens on a cook's name, "Sing the original" and "Listen". On the first screen, pressing Agnes's name twice should single her out and then end that, in silence. Instead the second press starts the music and your turn, with 30 g.

**2. Through the accessibility interface, "Hold to pour" only ever pours a pinch.**
- Input: on the first screen, press "Hold to pour" that way, and again 0.8 seconds later.
- Right: one handful of about 200 g. README.md says that a bare click, "as some voice controls send, takes hold, and the next lets go". The owner asked for that so that someone who works the page by voice can pour (f455384, fault 1 and case 5).
- Seen: two handfuls, 30 30. A script's `element.click()` does take hold.

### For the owner to decide

- **Should tuning on a stuck page count from when you pressed?** Pour a handful, and have the page stick for ten seconds. Four presses of Up in the second of those seconds are all lost, and the old hand has poured two more handfuls. The choir has already sung that help. After three seconds stuck, all four count.
- **Should a hold on a stuck page keep its length?** Hold Space for 0.8 seconds while the page is stuck for three. That pours 30 g and not 200.
- **Should the others fade while you tune?** Pour 200 g on the first screen, and go on tuning for 150 seconds. Agnes is silent and her ring is gone, so there's nobody to tune to. If she was singled out, her row is still bright.
- **Should choosing a recipe drop the bowls that couldn't be saved?** With storage full, fill four bowls and choose one from the list. The list is then empty, and your own recipe is sung by "A friend". README.md says so, but the notice only warns of "your last bowl".
- **Should pouring take the arrows back from the volume slider?** Click the slider, pour with Space, and press Up four times. The volume rises by four, and the handful stays. After a click on any button, they'd tune.
- **Should Shift and Space press a tuning button?** Shift makes an arrow ten grams, but with the focus on "A gram more", Shift and Space pours a pinch.

## 2027-01-08, a second review, at 96acb27

I looked where the review above didn't, and didn't try its two bugs again. The code is the same, so they're still open. I drove the built page in Chromium through its DevTools protocol, and measured the sound at the destination. There was no real mouse or phone, and nothing was judged by ear.

These held up:
- Volume 100 with 28 cooks and the original, at 8, 48 and 96 kHz. The highest sample was 0.94, so nothing clips.
- Six hours of the round on a hurried clock, which is 1564 generations, with no error and a heap of about 5 MB.
- A browser that's stopped for 35 seconds, and a tab that's frozen for as long. The round waits for both.
- Pouring by pen, by two fingers, by a touch that slides off or is cancelled, and while the phone is turned.
- Space and the arrows with the focus in the table, the focus when its cook leaves, a reload straight after the seventh handful, and plain http.

### Bugs

**1. With a second mouse button down, letting go of "Hold to pour" doesn't stop the flour.**
- Input: on the first screen, hold the left button on "Hold to pour". After 0.4 seconds, press the right or middle button too. After 0.8, let go of the left, and then of the other. Wait four seconds.
- Right: a handful of about 200 g. README.md says that flour falls while you hold, and that no press counts twice.
- Seen: the flour goes on falling with nothing held, to 1020 g, which leaves room only for pinches. It's the same if the other button went down first. If the left is let go last, the handful is right.

**2. If the connection is down at the first Listen, the page stays silent, and blames the browser.**
- Input: load the page, and have the server drop its connections. Press Listen, and three seconds later let the server answer again. Press Pause and Listen, pour a handful, and wait 30 seconds.
- Right: sound, once the connection is back and you've pressed Listen, or else a notice that says to reload. The page is on localhost, where README.md says that sound works.
- Seen: every sample is zero, and the notice says "This browser can’t make the sound here". After a reload, the same browser sings.

**3. After one failed save, a tab can go on losing bowls though there's room for them.**
- Input: fill the site's storage, and fill a bowl in tab A, which rightly isn't saved. Free the storage. Fill a bowl in tab B, which is saved. Then fill another in tab A.
- Right: A's second bowl is saved, and A lists B's. README.md says that a bowl goes in as soon as it's full, and that tabs share the list.
- Seen: A says "This browser wouldn’t save your last bowl" again, and never lists B's. Only B's bowl is in storage. Without tab B, both of A's are saved once there's room.

**4. If the browser resets its graphics while the music is stopped, the window vanishes.**
- Input: start Chromium with `--enable-gpu --use-gl=angle --use-angle=swiftshader --enable-unsafe-swiftshader --ignore-gpu-blocklist --enable-gpu-rasterization`. On the first screen or in a pause, send `Browser.crashGpuProcess`, which stands for a graphics driver's restart. Each canvas gets `contextlost` and then `contextrestored`.
- Right: the window is drawn again, as it is if the music is playing.
- Seen: 15 seconds later, there's only "0 g" on a bare wall. Singling out Agnes brings back the frame and the bowl, but her ring has no panes.

**5. With the volume at 0, Listen lets out a short note.**
- Input: listen for a minute, and pause in the unison. Wait six seconds, turn the volume to 0, wait three more, and press Listen.
- Right: silence, since the lowest volume is silent at any other time.
- Seen: about 90 ms of sound that peaks at 0.057, where the music had peaked at about 0.38. With Agnes alone it's 60 ms at 0.026. It doesn't happen if the volume is turned down three seconds into the pause.

### For the owner to decide

- **Should a phone's first handful be silent?** If the first thing that you touch is "Hold to pour", the flour falls in silence until you lift your finger, which was 652 g here. The browser allows no sound before then, but neither the page nor README.md says so.
- **Should choosing a recipe keep the volume?** Turn it to 0, and choose one of "Your recipes". It's back at 80.
- **Should the page suit high-contrast colors?** With `forced-colors` on a white ground, the name in the chosen cook's row is cream on white and can't be read. The switch "Sing the original" has no knob, so it doesn't show that it's on.
- **Should a click that slips leave Space pouring?** Press the mouse on Agnes's row, and let go on the next. Holding Space then pours nothing, and singles her out.
