# Seven Handfuls of Flour

This web page sings a bread recipe as a round. A gram of flour raises a voice by one cent, so seven handfuls fill a 1200 g bowl and climb an octave. Agnes sings first. Every fourteen seconds a granddaughter joins in with slightly wrong measures, and a stained-glass window grows a ring for her. You can pour a bowl too, and hear your descendants misremember it.

The page synthesizes its own sound and has no server. It's written in Stet, whose pages are experimental, and has only been tried in Chromium. SPEC.md is the owner's brief, and the other rules are kept here.

## Try it

You need Stet and Node 22.15 or later. In this folder, run:

    stet run

1. Open http://127.0.0.1:8080 and click **Listen**. Agnes begins to sing.
2. Straight away, hold Space until the flour stops by itself, which takes about four seconds. Let go, and the bowl in the middle says 1020 g.
3. Tap Space six times. There's only room for pinches, so your row in the table reads 1020 30 30 30 30 30 30.
4. Click **Copy a link to your recipe**. It copies `http://127.0.0.1:8080/?recipe=1020-30-30-30-30-30-30`.
5. Open that link in a private window, as a friend would. The caption is "A friend poured this for you".

These commands check the page and publish it:

    stet prove           # proves the claims
    stet test            # runs the tests, which need Chromium
    stet test --scripts  # also plays the built page, which needs Python 3.10
    stet release         # writes the site to site/dist

A change has to pass `stet prove --thorough` and `stet test --thorough --scripts`, which take about ten minutes. One slow script is left out of those, so run it with `stet build && SITE=site/tmp/site slow/stuck.py`.

## The words it uses

- **Your turn** lasts from when you begin to pour until that bowl has been sung to its end. You then join the family of cooks.
- **The old hand** is a helper who finishes your bowl if you walk away.
- **A pinch** is 30 g, which is the least that a handful can weigh.
- **The gold studs** on the window's rim mark the recipe that the family is trying to remember. That's the first cook's, until a turn of yours ends.
- **The original** is an extra voice that sings the recipe on the studs.

## How it behaves

### Listening

- The round goes on in a hidden tab until you pause it, and waits while your device sleeps.
- If the page gets stuck, as behind a print dialog, the choir sings on. The window then catches up in about two seconds for each hour, and your presses and tuning count in order once it has.
- Sound needs https or localhost. Anywhere else, the page says so and plays in silence. If the sound fails to load, the window plays on, a notice says what to do, and each Listen or pour tries again.
- A voice drifts to one side as she fades, and moves to the middle for the unison. A large crowd softens so as not to clip. The owner has chosen to keep an echo that softens a few notes, the faintest to 55%.
- The bowl in the middle and the weights carved in the frame are the youngest cook's. The weights are never smaller than 11 px.
- If the browser resets its graphics, the window comes back by itself, even in a pause.

### Pouring

- Hold Space or **Hold to pour** to pour at 250 g a second, which also starts the music. The button takes Enter, a finger or the left mouse button, whatever the mouse's others do. The choir holds its note until you've caught up, and then follows you.
- The flour stops in time to leave a pinch for each handful that's still to come. Your seventh is judged by feel, however long you hold.
- If you neither pour nor tune for eight seconds, the old hand finishes your bowl in even handfuls. You can take over again by pouring.
- Nothing interrupts the unison. If you press afresh once the last handful has begun to fall, and hold on, you pour the next bowl. A key that's still down from your seventh handful doesn't count.
- Some voice controls send a bare click, with no key or pointer behind it. One of those takes hold as a key would, until the next or until its handful ends. A screen reader's press arrives as a quick click of the mouse, and pours a pinch.
- The button never moves under your finger, whatever else on the page changes.
- After a click or a tap on another button, Space still pours. A press by key or through the browser's accessibility interface leaves the focus on that button, and Space then presses it.

### Tuning

- In your turn, Up adds a gram to the handful that you poured last, and Down takes one back. With Shift it's ten, and a held key repeats. **A gram less** and **A gram more** give a gram each, and are dimmed when that would do nothing.
- Tuning has the same limits as pouring. It does nothing to your seventh handful, while flour is falling, or from when the old hand takes over until you've poured again.
- Only a press that changes something starts your eight seconds afresh. Tuning works in a pause, and never starts a turn, a handful or the music.
- Up and Down never scroll the page in your turn. They're left to the browser outside it, on the volume slider, and with Ctrl, Alt or Meta.

### Hearing one cook, and the original

- Single out a cook by clicking her ring or her row, or by pressing Enter or Space on her name. Choosing her again, Escape or **Hear everyone** ends it. A line gives how many cents each of her notes is from the studs. Her ring is edged in white, and stays wide enough to read until her last three seconds.
- She sings in the middle, as a full voice until she's 70 seconds old, and then falls evenly to silence at 140, a shade faster in her last three seconds. The others sing at a tenth of their usual strength, and come evenly back over her last 14 seconds. Then nobody is singled out.
- In your turn, your voice isn't lowered and can't be chosen. Afterwards you're like any other cook.
- **Sing the original** adds a full voice that sings on the beat, never ages and is never lowered. It has the last row and the innermost ring, edged in gold. It counts in the unison, but teaches nobody and can't be singled out. A large crowd softens a little more for it, but just as much whoever is singled out.
- Both work at any time, and neither starts the music. They start off, and aren't saved or put in links. A change takes half a second, or no time if the music isn't playing.

### Links and your recipes

- **Copy a link to your recipe** starts a friend's family with the last bowl that you filled. If a link's recipe is in your own list, its first cook is "You", and the button offers it. Without a link, or with one that doesn't add up, the page opens with Agnes.
- **Your recipes** lists the last ten different bowls that you filled, newest first, and is hidden while it's empty. A bowl goes in as soon as it's full, even if the old hand finished it, and one that's already there moves to the top. Choosing a recipe loads the page afresh from its link, and doesn't reorder the list.
- The browser keeps the list, and its tabs share it. A damaged recipe is left out, and costs no other.
- A bowl that couldn't be saved is late. It's listed with a notice, and saved along with the next bowl that you fill in that tab. If there's only room for some, the newest are saved. Late bowls keep their order, below any that other tabs have saved since.

## Limits that you may meet

- A late bowl is lost when the page loads again, which choosing a recipe does too.
- The list has no dates. So another tab's late bowls count from when they were saved, and filling the top bowl again in another tab may go unnoticed.
- The others go on fading for as long as you tune, so you can outlast everyone that you were tuning to.
- The volume slider keeps the arrows until the focus leaves it, even after you've poured with Space.
- Shift and Space pours, even with the focus on another button.
- A click that slips off a button leaves the focus there, so Space then presses it and doesn't pour.
- A screen reader that works the real mouse counts as a click, and so may any screen reader outside Chromium.
- On a stuck page, a hold may only give a pinch, and tuning is lost if the old hand has taken over by the time that it counts.
- On a phone, if the first thing that you touch is "Hold to pour", that handful falls in silence.
- Choosing a recipe puts the volume back to 80.
- If you turn the volume to 0 in a long pause, Listen lets out about a tenth of a second of sound.
- High-contrast colors can hide the chosen cook's name, and whether the original is on.

## What must always hold, and how we know

The proofs cover the rules that work out each weight, note and loudness. The wiring around them is only tested, for every rule below. It turns keys, fingers and clocks into calls of those rules, and their answers into pixels and samples.

**Every bowl ends with the same amount of flour, so the closing unison is perfect.**
- It's proved that seven handfuls weigh exactly 1200 g and are each at least a pinch, wherever they came from. From the last handful's landing until the bowl ends, every voice is at exactly 1200 cents, and nothing that you do can cut that short. The music only ever waits for your bowl, which is full within 18 seconds if you leave it alone.
- It's only tested that the samples form one pure tone, in which no voice cancels another. So are the old hand's eight seconds and even handfuls.

**The panes show the very intervals you hear.**
- It's proved that a ring's panes lie edge to edge, each as many cents wide as its handful weighs. A voice is inside her pane while flour falls and on one of its edges otherwise, and each of the family reaches the far edge before the next beat. Your own panes are your handfuls, and you sing their total, except that your seventh waits for the choir's. No two voices share a generation, which is how the sound and the window tell them apart.
- It's proved that the original sings the studs, which only move between bowls, and only to the bowl that you've just filled. Whenever you pour, tune, pause or choose, the page asks the sound to follow.
- It's only tested that the sound does follow, and that cents become the right hertz and pixels.

**Old voices fade so gradually that you never catch one leaving.**
- It's proved that a cook's usual loudness never rises, that she's only dropped once she's silent, and that the mixer skips no voice that it's handed. She never loses more than 1.5% of a full voice a second, apart from rounding, and unless she's singled out she's at 1% or less for her last 14 seconds. Those figures leave out the half second after you choose or switch, the breath between bowls, her drift to one side, a crowd's softening and the echo.
- It's only tested that each cook is heard at her loudness, with no click or clipping, and that no ring jumps. So is that she loses at most 3% a second as a crowd softens, and that the echo leaves each note over half its strength.

**Each generation sings slightly different measures.**
- It's proved that each of a granddaughter's notes is less than a semitone from her teacher's.
- It's checked on every call that her recipe differs from the one on the studs, and from that of everyone who's still singing. If it doesn't, it's drawn again. The owner has decided that a gram is difference enough, and you're free to copy anyone.
- It's only tested that the drawing ends, and that the mistakes add up.

**How you listen never changes the family.**
- It's proved that choosing or switching sends no press, release or tuning, changes no note or pane, and adds or removes no voice but the original. A change is over in half a second, and the voices then have the strengths given above.
- It's only tested that a change is smooth, and that the page alters the round in no other way.

**However long the page was stuck, the choir never goes back to a bowl that it has finished.**
- It's proved that the choir never takes a round from an earlier bowl. After a gap of over two seconds, the window has to make up all the time that the sound played for. It never has to make up more than that, or than two seconds if that's longer.
- It's only tested that the window comes to just where the choir is, that your presses then count in order, and that the page skips to the choir's bowl if its clocks missed one.

**Flour falls only when you ask for it, until the old hand takes over.**
- This is only tested, for keys, the mouse, fingers, bare clicks and Chromium's accessibility interface. So is the 250 g a second.

**What you pour is kept, and passed down.**
- It's proved that no press, release or wait changes a handful that you've poured, and that letting go adds what has fallen, or a pinch if that's more. Tuning changes only your latest handful, by the grams that you ask for, within the limits of pouring. You join the family with that bowl, and the next is yours only if you asked for it. From the moment that it's full, it's the recipe on offer for a link.
- It's only tested that the button copies that link.

**A bowl that you fill is saved whenever there's room, and stays until ten newer ones have pushed it out.**
- It's proved that the list has at most ten recipes, all different. Adding one puts it on top, keeps the others in order, and can only push out the tenth. Merging in a tab's late bowls keeps every recipe that's new in the saved list, drops one of the tab's only from a full list, and makes none up. Shortening the list to fit never drops the new bowl or a saved one.
- It's only tested that just your bowls go in, that they read back gram for gram, that late ones keep their order, and that tabs share them. A browser has no lock on its storage, so a tab looks again a quarter of a second after it saves, and puts its bowl back if it was written over.

### Where the checks stop

The proofs cover calls that return, so they don't rule out a panic. Those about what the page does when you press something rely on Stet's experimental model of a page. The controls, captions, tables and links are only tested, and nothing checks the decoration. Sleep is imitated by moving the clocks. Nobody has tried a real screen reader or voice control, or judged the sound by ear.

## The code

The page holds the whole piece as one value, a `Round`. It hands a copy to the choir, which moves that on by itself on the audio thread. The program is in site/src.

| Files | What's in them |
|-|-|
| bowl, learning, fading, family, score, turn, voice, round, timekeeping, backlog, keepsakes | The rules, with their claims |
| listening, part | The rules for how you hear a round. A `Part` is a voice with the strength that you hear it at |
| story, link | The captions, and recipes as they're written in links |
| performance, sharing, saving | The page's state |
| keys, grips, bare_clicks | What each key does, what's holding the pour button, and which clicks are bare |
| app, controls, pour_button, buttons, notices, listening_controls, recipe_book, your_recipes | The views |
| rose/ | The window |
| audio/ | The synthesizer |

The .tests files lie beside the code, and share helpers.tests, gathering.tests, audio/measures.tests and rose/pixels.tests. A page test has no audio thread, so the scripts in test/ play the built page in a real Chromium, and each says at its top what it checks. They share page.py, chromium.py, hearing.py, which listens through microphone.js, and clocks.js, which fakes the clocks. A spec function, a slow model or a plain number in a check may look like a copy of the code. Keep it apart, so that one slip can't change both.

The page uses Stet's look, its icons and extra/data_table. It leaves out widgets/shortcuts, which runs a command on a press, since Space has to be held and let go. The switch is a button and not the look's checkbox, so that it hands Space back to pouring. "Your recipes" isn't a data table, since each of its rows is one button.
