# Seven Handfuls of Flour

A bread recipe, passed down by hand and sung as a round. A gram of flour raises a voice by one cent, so seven handfuls fill a 1200 g bowl and climb an octave. Every fourteen seconds a granddaughter joins in with her own slightly wrong measures, and a stained-glass window grows a ring for her. The page synthesizes all of its sound.

It's written in Stet, whose pages are experimental. It has only been tried in Chromium.

    stet run --watch    # serves it at http://127.0.0.1:8080
    stet prove          # proves the claims
    stet test           # runs the tests, which need Node 22.15 and Chromium
    stet release        # writes the site to site/dist

Sound needs https or localhost. Anywhere else, the page says so and plays in silence.

## Using it

- **Listen** starts the round. It goes on in a hidden tab until you pause it.
- **Hold Space,** or the button, to pour a handful of your own at 250 g a second. The choir holds its note until you've caught up, and then follows you. Your seventh handful is judged by feel, however long you hold.
- A handful is never less than a pinch of 30 g, so the flour stops in time to leave one for each that's still to come.
- Nothing interrupts the closing unison. If you press afresh once the last handful has begun to fall, and hold on through the unison, you pour the next bowl. A key that's still down from your seventh handful starts no new bowl, and your granddaughter sings next.
- If you stop for eight seconds, your bowl is finished for you in even handfuls. You can take over again.
- Your descendants then learn from you, and the gold studs on the rim keep your notes. **Copy a link to your recipe** starts a friend's family with it. Nothing is saved.

## The rules it keeps

**Every bowl ends with the same amount of flour, so the closing unison is perfect.**
- Proved: seven handfuls always weigh exactly 1200 g, whether they were learned, poured by you or read from a link. From the moment the last handful lands until the bowl ends, every voice is at exactly 1200 cents, including yours. Nothing that you pour can cut that short or send the choir back.
- Only tested: that the samples then form one pure tone, in which no voice cancels another, and that an abandoned bowl does get finished.

**The panes show the very intervals you hear.**
- Proved: a ring's panes lie edge to edge, and each is as many cents wide as its handful weighs. A voice is inside its current pane while flour falls, and on one of that pane's edges otherwise. Each member of the family reaches the far edge before the next beat.
- Only tested: turning those cents into pixels and into hertz. Tests read the canvas back, and measure the pitch of the synthesized samples.

**Old voices fade so gradually that you never catch one leaving.**
- Proved: a family member's loudness never rises, and never falls faster than 1.5% of a full voice a second. It's at 1% or less for her last fourteen seconds, and she's only dropped once it's zero. When your turn ends, you join the family with the bowl that you poured.
- Only tested: that the samples follow that loudness, without a click or clipping, and that no ring jumps when one goes. The choir's breath between bowls is separate from the fade, and so is the softening of every voice that keeps an unusually large crowd from clipping.

**Each generation sings slightly different measures.**
- Proved: learning a recipe moves none of its notes by as much as a semitone.
- Checked on every call: that the learned recipe differs. If it doesn't, it's drawn again.
- Only tested: that each cook learns from the one before her.

The controls, the captions, the recipe book and the links are only tested. No test covers the last step to the speaker, which is the audio thread, the echo and the volume. That was checked by measuring Chromium's output, and hasn't been judged by ear.

## The code

In site/src:

| Files | What's in them |
|-|-|
| bowl, learning, fading, family, score, turn, voice, round | The rules, with their claims. A `Round` is the whole piece as one value |
| story, link | The captions, and recipes as they're written in links |
| performance, sharing | The page's state |
| app, controls, recipe_book | The views |
| rose/ | The window |
| audio/ | The synthesizer, which runs a copy of the `Round` on the audio thread |

The page uses Stet's look, its icons and extra/data_table. It leaves out widgets/shortcuts, which runs a command on a press, since the only key here has to be held and let go.
