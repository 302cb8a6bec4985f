# Seven Handfuls of Flour

A bread recipe, passed down by hand and sung as a round. A gram of flour raises a voice by one cent, so seven handfuls fill a 1200 g bowl and climb an octave. Every fourteen seconds a granddaughter joins in with her own slightly wrong measures, and a stained-glass window grows a ring for her. The page synthesizes all of its sound.

It's written in Stet, whose pages are experimental. It has only been tried in Chromium.

    stet run --watch    # serves it at http://127.0.0.1:8080
    stet prove          # proves the claims
    stet test           # runs the tests, which need Node 22.15 and Chromium
    stet test --scripts # also listens to the built page, which needs Python 3.10
    stet release        # writes the site to site/dist

Sound needs https or localhost. Anywhere else, the page says so and plays in silence.

The sound is loaded when the music first starts. If that fails, as when your connection is down, the window plays on and a notice says what to do. Each Listen or pour tries again, with no reload, and the sound then joins the window where it is.

## What the owner has decided

- **Your recipes are kept,** in a list in the browser, so neither a reload nor a stray tap of Space loses one.
- **The room is no drier.** As in a real chapel, the echo softens a few notes, the faintest to 55%. That stays, and so does each voice's move to the middle for the unison.
- **A difference needn't be audible.** A gram is enough. Of 2000 descendants of Agnes, 99% were at least five grams from their teacher on some note.

## Using it

- **Listen** starts the round. It goes on in a hidden tab until you pause it, and waits while your device sleeps. If the page gets stuck, as behind a print dialog, the choir sings on and the window catches up. That takes about two seconds for each hour, and anything that you press meanwhile counts once it has.
- If the browser resets its graphics, the window comes back by itself, even in a pause.
- **Hold Space,** or the button, to pour a handful of your own at 250 g a second. The choir holds its note until you've caught up, and then follows you. Your seventh handful is judged by feel, however long you hold.
- By mouse, flour falls just while the left button is down, whatever the others do.
- **A bare click** on the button, as some voice controls send, takes hold, and the next lets go. That hold also ends when its handful does. One that begins in the unison waits for the next bowl, as a key does.
- A quick click of the mouse on the button pours a pinch. So does a press through the browser's accessibility interface, which screen readers use, since it arrives as one of those. To pour more, hold Space or Enter.
- After a click or a tap on another button, Space still pours. A press by key or through the accessibility interface leaves the focus on that button, and Space then presses it. A screen reader that works the real mouse counts as a click.
- A handful is never less than a pinch of 30 g, so the flour stops in time to leave one for each that's still to come.
- Nothing interrupts the closing unison. If you press afresh once the last handful has begun to fall, and hold on through the unison, you pour the next bowl. A key that's still down from your seventh handful starts no new bowl, and your granddaughter sings next.
- If you neither pour nor tune for eight seconds, your bowl is finished for you in even handfuls. You can take over again.
- Your descendants then learn from you, and the gold studs on the rim keep your notes. **Copy a link to your recipe** starts a friend's family with the last bowl that you filled.
- **Your recipes** lists the last ten different bowls that you filled, newest first, and is hidden while it's empty. A bowl goes in as soon as it's full, even if it was finished for you, and one that's already there moves to the top. Nobody else's goes in.
- The browser keeps the list, and its tabs share it. If saving is refused, or what's saved is damaged, the page still plays. A damaged recipe is left out, and costs no other.
- A bowl that couldn't be saved is listed with a notice, and is saved along with the next one that you fill in that tab. If there's only room for some, the newest are saved. Until then it's lost when the page loads again, which choosing a recipe does too.
- A late bowl keeps its place in the order that you filled them, below any that other tabs have saved since. The list has no dates, so another tab's late bowls count from when they were saved, and filling the top bowl again in another tab may go unnoticed.
- Choosing a recipe starts the page afresh with it, as its link does, and doesn't reorder the list. If a link's recipe is in your list, its first cook is "You" and the copy button offers it. Without a link, the page opens with Agnes.

### Tuning a handful

- In your turn, **Up** adds a gram to the handful that you poured last, and **Down** takes one back. With Shift it's ten, and a key that's held repeats. **A gram less** and **A gram more** give one gram for each click or tap, and are dimmed when that would do nothing.
- Tuning has the limits of pouring. It stops at a pinch, and in time to leave one for each handful that's still to come, so Shift may give fewer than ten grams. Your seventh handful can't be tuned, since it makes up the 1200 g.
- Each change starts your eight seconds afresh. A press that changes nothing doesn't. The others go on fading for as long as you take.
- It does nothing while your flour is falling, or from when the old hand takes over until you've poured again. It never starts a turn, a handful or the music. It works in a pause, and on a stuck page it counts in order with your presses.
- Up and Down don't scroll the page in your turn, even when there's nothing to tune. They're left to the browser outside your turn, on the volume slider, and with Ctrl, Alt or Meta.

### Hearing one cook, and the original

- **Single out a cook** by clicking or tapping her ring or her row, or by tabbing to her name and pressing Enter or Space. Choosing her again, Escape or **Hear everyone** ends it. Her ring is edged in white, and stays wide enough to read until her last three seconds.
- She sings in the middle, as a full voice until she's 70 seconds old, and then falls evenly to silence at 140. Her last three seconds are a shade steeper, by 0.2% of a voice in all, so that she's silent by the time she may be dropped. Every other cook sings at a tenth of her usual strength, and comes evenly back to all of it over the chosen one's last 14 seconds. Then nobody is singled out.
- A line names her, and gives how many cents each of her notes is above or below the gold studs.
- Until your turn is over, your voice isn't lowered, and can't be chosen. You then join the family as any newcomer does, at a tenth. That happens in the silence between two bowls.
- **Sing the original** adds a full voice that sings the recipe on the gold studs, on the beat. It never ages and is never lowered. It has the innermost ring, edged in gold, and the last row. It counts in the unison, but it teaches nobody, can't be singled out and never goes into your list. When the studs move, which is only between bowls, it moves with them.
- Both work before Listen, in a pause and while the window is catching up, and neither starts the music. They start off, and aren't saved or put in links. A change takes half a second, or no time if the music isn't playing.
- A large crowd softens just as much whoever is singled out. It softens a little more for the original.
- The bowl in the middle and the carved weights are always the youngest cook's. The weights are never smaller than 11 px.

### Limits that you may meet

- A turn lasts for as long as you keep tuning, so you can outlast everyone that you were tuning to.
- The volume slider keeps the arrows until the focus leaves it, even after you've poured with Space.
- Shift and Space pours, even with the focus on another button.
- A click that slips off a button leaves the focus there, so Space then presses it and doesn't pour.
- On a stuck page, a hold may only give a pinch, and tuning is lost if the old hand has taken over by the time that it counts.
- On a phone, if the first thing that you touch is "Hold to pour", that handful falls in silence.
- Choosing a recipe puts the volume back to 80.
- If you turn the volume to 0 in a long pause, Listen lets out about a tenth of a second of sound.
- High-contrast colors can hide the chosen cook's name, and whether the original is on.

## The rules it keeps

The window and the sound each follow their own copy of the round. The page keeps one, and hands it to the choir, which makes the sound.

"Proved" covers the rules that work out each weight, note and loudness. The wiring around those rules is only tested: passing them your presses, tuning and choices, and the time on the clocks, and carrying their answers to the window and the speaker. That gap applies to every rule below.

**Every bowl ends with the same amount of flour, so the closing unison is perfect.**
- Proved: seven handfuls always weigh exactly 1200 g, and each is at least a pinch, whether they were learned, poured or tuned by you, or read from a link or from whatever was saved.
- Proved: from the moment the last handful lands until the bowl ends, every voice is at exactly 1200 cents, including yours and the original's, whoever is singled out. Nothing that you pour or tune can cut that short or send the choir back.
- Proved: the music only ever waits for your unfinished bowl, and if you leave that alone, it's full within 18 seconds.
- Only tested: that the samples form one pure tone, in which no voice cancels another, on the left, on the right and on a mono speaker. So are the eight seconds before you're helped, and the evenness of those handfuls.

**The panes show the very intervals you hear.**
- Proved: a ring's panes lie edge to edge, and each is as many cents wide as its handful weighs. A voice is inside its current pane while flour falls, and on one of that pane's edges otherwise. Each member of the family reaches the far edge before the next beat. No two voices share a generation, which is how the sound and the window tell them apart.
- Proved: your own panes are the handfuls in your bowl, and then the one that's falling. You sing their total weight, except that your seventh waits for the choir's.
- Proved: singling out a cook or switching on the original removes no voice, changes no note or pane, and adds no voice but the original.
- Proved: the original sings the recipe on the gold studs. They only move between bowls, and only to the bowl that you've just filled.
- Proved: whenever you pour, let go, tune, pause, start, choose or switch, the page asks for the sound to be brought up to date. That the sound then follows is only tested.
- Only tested: turning cents into hertz. Tests measure the pitch of young and old voices, of a slide, and of your own handfuls, as poured and as tuned.
- Only tested: turning cents into pixels. Tests read the panes, their light and the bright lines back from the canvas, including all ten rings of a full window before and after a cook leaves, the original's ring and the chosen cook's mark. So is finding the ring that you tapped.

**Old voices fade so gradually that you never catch one leaving.**
- Proved: a family member's usual loudness never rises, and she's only dropped once she's silent.
- Proved: she never loses more than 1.5% of a full voice a second, apart from rounding, whoever is singled out. Unless she's singled out herself, she's at 1% or less for her last fourteen seconds. Both leave out the half second after you choose or switch, and are measured before a crowd's softening and the echo.
- Proved: choosing or switching takes no more than half a second. That it's smooth, with no click, however soon it follows the last change, is only tested.
- Proved: after a gap, such as your device's sleep, the time to make up is no more than the sound played for, or two seconds if that's more. The page may also skip ahead to a bowl that the choir has already begun, which is only tested.
- Proved: the step that mixes the voices skips none that it's handed, however large the crowd. That it's handed them all, and that each is heard at her loudness, is only tested, in crowds of up to 32.
- Only tested: that the samples follow a cook's loudness for her whole life, without a click or clipping, and that no ring jumps when one goes. The choir's breath between bowls is separate from the fade, and so is a voice's drift to one side.
- Only tested: a large crowd softens so as not to clip, whatever you choose or switch, and even then no voice loses more than 3% of a full one in a second.
- Only tested: the echo makes some notes louder than others, but leaves each with over half its strength, in either ear and at five sample rates.

**How you listen never changes the family.**
- The rules for choosing and switching can read the round, but can't change it. It's proved that the page sends no press, release or tuning when you choose or switch. That it changes the round in no other way is only tested.
- Proved: once a change is over, a chosen cook, the others and the original have the strengths given in "Hearing one cook, and the original". With nobody singled out, each cook has her usual strength.
- Proved: your voice is never lowered in your turn. You can only choose a member of the family whose life isn't over, which rules out the original, and you in your turn.
- Only tested: that five minutes of choosing and switching leave the same cooks, recipes and list, that neither starts the music, and that the samples have those strengths, with the chosen cook in the middle.
- Only tested: the line and its cents, the marks, the keyboard's focus, and that the pour button stays put.

**However long the page was stuck, the choir never goes back to a bowl that it has finished.**
- Proved: the choir never goes back to an earlier bowl. It takes the page's copy of the round, unless that's still in a bowl which the choir has finished.
- Proved: after a gap of over two seconds, the window has to make up all the time that the sound played for. It does that in steps, each of which gets nearer and loses no time. If you've pressed anything meanwhile, the last step is only tested.
- Only tested: that the window comes to just where the choir is, that your presses and tuning then count in order, that the choir is left alone until then, and that the page goes on to the choir's bowl if its clocks missed one.

**Flour falls only when you ask for it, until the old hand takes over.**
- Only tested: that by mouse it falls just while the left button is down, in drawn runs of three buttons, on and off "Hold to pour".
- Only tested: that a press through the accessibility interface leaves the focus on its button, so that the next doesn't pour. The page knows such a press by how Chromium imitates the mouse, and another browser's may count as a click.

**What you pour is kept, and passed down.**
- Proved: no press, release or wait changes a handful that you've poured. Letting go while you pour adds what has fallen, or a pinch if that's more. When your turn ends, you join the family with that bowl.
- Proved: the next bowl starts as yours if you pressed after the last handful began and haven't let go. Otherwise a granddaughter sings it. The press that pours your seventh handful never counts.
- Proved: the recipe that's offered for a link is your latest full bowl, from the moment that it's full. Until you fill one, it's the link's recipe if that's in your list, and otherwise there's none.
- Only tested: that the button shows and copies it, at each stage of a bowl and long after your voice has faded.
- Only tested: turning keys, fingers and bare clicks into presses, so that none counts twice, and the 250 g a second.

**Tuning changes only the handful that you poured last.**
- Proved: it never changes an earlier handful of yours, a full bowl or anyone else's, and starts neither a turn nor a handful. Between your own handfuls, the last one gains or loses just the grams that are asked for, within the limits of pouring. At any other time, nothing changes.
- Proved: a change restarts the wait before you're helped, and a press that changes nothing doesn't.
- Tuning changes the bowl itself, so what's proved above of your panes, your note, your link and your granddaughter holds of the tuned weights. That they reach "Your recipes" is only tested.
- Only tested: turning keys and taps into grams, the volume slider, scrolling, the dimming, that the music isn't started or a pause ended, and that the pour button stays put.
- Only tested: that the samples follow at once, without a click, and stop shivering when you reach Agnes's note.

**A bowl that you fill is saved whenever the browser has room for it, and stays until ten newer ones have pushed it out.**
- Proved: the list has at most ten recipes, and no two are the same. Adding one puts it on top and keeps the others in order. Only the tenth can go, and only for one that wasn't there.
- Proved: merging a tab's unsaved list with what's saved keeps every recipe that's new in the saved one, in its place. It drops one of the tab's own only from a full list, and makes none up.
- Only tested: that late bowls come in the order that you filled them, and are saved with the next bowl, as far as there's room. test/full_storage.py fills the browser's real storage for that.
- Only tested: that each of your bowls is added, and nobody else's, and that what's saved reads back gram for gram.
- Only tested: sharing between tabs. A browser has no lock on its storage, so a tab looks again a quarter of a second after it saves, and puts its bowl back if another tab wrote over it.

**Each generation sings slightly different measures.**
- Proved: each note of a granddaughter's recipe is less than a semitone from that of the bowl before hers, which may be yours.
- Checked on every call: that her recipe differs from that of everyone who's still singing, and from the one on the gold studs. If it doesn't, it's drawn again. A gram is enough, and you're free to copy anyone.
- Only tested: that the drawing ends, and that the mistakes add up over the generations.

## Where the checks stop

- The proofs cover calls that return, so they don't rule out a panic. Those about passing time are on `Round.tick`, which is one millisecond, and on `Round.advance`, which the page and the choir call. That's proved to be so many ticks and nothing else, assuming that each returns. The fade beside a chosen cook assumes that she has been born, which `Listening.choose` is proved to check. The claims about what the page does when you press something rely on Stet's experimental model of a page.
- Counting milliseconds from the page's clock and from the samples is only tested. So are the controls, the captions, the recipe book, the list and the links.
- A page test has no audio thread, so test/speaker.py plays the built page in Chromium, at 44.1 and 48 kHz, and listens at the destination. It checks your note and Agnes's, the pause, the volume, the unison after the echo, and that a stalled sound catches up with the window.
- test/listening.py listens in the same way to a chosen cook, and to the original while the page is catching up. It also plays one draw of the family twice, with and without choosing.
- test/tuning.py listens to a note that you've tuned, in a pause too. It also checks when the arrows scroll, and tunes while the page is catching up.
- test/screen_reader.py presses the buttons through Chromium's accessibility interface, which takes an extension, and so the whole browser and not its headless shell. test/mouse.py pours with three buttons.
- test/offline.py keeps the sound from loading, and listens for it afterwards. test/graphics_reset.py crashes Chromium's graphics process, and compares the window before and after.
- The other scripts in test/ check the echo, the weights that are carved in the frame and their size, a browser that refuses sound, the clipboard and storage, the scrollbar, and a page that's stuck or paused. Sleep and long gaps are imitated by moving the clocks. Sleep hasn't been tried on a real laptop, nor a bare click from a real voice control, nor a real screen reader.
- slow/stuck.py sticks the page for two real minutes, and listens for the unison. `stet test` doesn't run it, so run `stet build && SITE=site/tmp/site slow/stuck.py`.
- Nothing checks the decoration. The timbre, the hiss and the echo haven't been judged by ear.

## The code

In site/src:

| Files | What's in them |
|-|-|
| bowl, learning, fading, family, score, turn, voice, round, timekeeping, backlog, keepsakes | The rules, with their claims. A `Round` is the whole piece as one value |
| listening, part | The rules for how you hear a `Round`. A `Part` is a voice with the strength that you hear it at |
| story, link | The captions, and recipes as they're written in links |
| performance, sharing, saving | The page's state |
| app, controls, listening_controls, recipe_book, your_recipes | The views |
| rose/ | The window |
| audio/ | The synthesizer, which runs a copy of the `Round` and the `Listening` on the audio thread |

The page uses Stet's look, its icons and extra/data_table. It leaves out widgets/shortcuts, which runs a command on a press, since Space has to be held and let go, and Escape and the arrows need only a few lines. The switch is a button with that role, and not the look's checkbox, so that it hands Space back to pouring as the other buttons do. "Your recipes" doesn't use extra/data_table, since each of its rows is one button, with no columns to head or sort.
