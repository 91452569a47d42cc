# The Singing Shower Pipes

This web page is a musical instrument made of a dreadful old bathroom. Half-open taps whistle, slammed ones send knocks round the pipes, and the man in the shower yelps along. You can play it, record a loop, edit that and send it to a friend. The page synthesizes all of its sound.

It's written in Stet, whose pages are experimental, and it has been tried only in Chromium.

## A first tune

Run `stet run --watch`, and open http://127.0.0.1:8080.

1. Hold the A key. The Basin sings, and its card says C6.
2. Let go. The tap snaps shut with a "BANG!", and the knock runs round the pipes.
3. Press Record, hold A for one second, let go, and press Finish.
4. Choose Basin above the roll of paper. It shows your C6 and then a knock, and you hear them again every eight seconds until you press Stop.

## The words used here

- A **tick** is the bathroom's unit of time. It's a quarter of a beat, so there are eight a second at the usual 120 bpm.
- A **lap** is the loop that repeats. It's four bars, or 64 ticks.
- A **part** is what one tap does in a lap. It's made of **moves**, each of which sets the tap on one tick.
- The **ghost** plays the parts, by turning the taps for you.
- The **roll** is the strip of paper that shows one part, or what's just been heard.
- A **tune** is the parts, the pipes, the tempo and the other taps' openings.
- To **snap** a tap is to slam it shut, which sends a pulse along the pipes. That's a **knock**, and each sound that it makes is a **bang**. To **ease** a tap is to move it without a knock.
- **At rest,** the shower dribbles and the other taps are shut.

## Playing it

- **Sing.** Open a tap by its slider, or by dragging its wheel, until its needle is in the gold. Each tap has an octave of A minor pentatonic. Opening another steals flow, and bends the first one's note down.
- **Knock.** Press Snap, click an open wheel, or flick a tap shut.
- **Use the keys.** Each tap has a column of three, from Q, A and Z to Y, H and N. Hush or Escape puts every tap at rest.
- **Do some plumbing.** Click a pipe to choose it. Lengthening it makes its knocks later and lower, a sock or a towel cushions them, and letting it hang loose makes them bang louder.
- **Record.** Record one lap, and play along as the ghost repeats it. Four tunes are built in.
- **Write on the roll.** Choose a tap, and drag along a note's row to write it. Press in the bottom row to put a knock or take it off, or choose Rub out and drag. A bent note lies between two rows, and the line underneath reads out the tick that you point at. On a phone, one bar can fill the roll.
- **Write by keyboard.** With the focus on the roll, the arrows, Page Up, Page Down, Home and End move, and with Shift they make a stretch. Enter or Space uses the tool, and Delete or Backspace rubs out.
- **Mute or undo.** The buttons are above the roll. Undo and Redo are also Ctrl+Z and Ctrl+Shift+Z, with Command on a Mac.
- **Keep and share.** Your tune is saved in the browser, and Copy link puts it in an address.

Sound starts at the first press, stops while the tab is hidden, and needs https or localhost.

## Known faults

These are exceptions to the rules below.

- A tune's first snap is sometimes not heard, and a jump in tempo may drop bangs.
- After a stall, bangs can be late.
- A knock that shows only while another part is muted can't be taken off.
- A drag past the edge of a zoomed bar edits ticks that are out of sight.
- Reloading with a key down brings its tap back open.
- Copy link gives no warning above 20,000 moves, though that link is refused.

## What's proved, and what's only tested

    stet prove             # proves the claims
    stet test              # runs the tests, some of them in Chromium
    stet test --scripts    # also plays and listens to the built page, which needs Python 3.10
    stet release           # writes the site to site/dist

A proof covers every setting of the taps and pipes, but it stops where a note, a bang or a move has been worked out. Whether the page then makes the move, draws it and sounds it is only tested. The first four rows are SPEC.md's rules.

| What's proved | What's only tested |
|-|-|
| **At every junction, steady flow in equals flow out,** exactly. A dead end or a shut tap passes nothing, and the taps' flows add up to the main's. | Tests check how much water an open tap gets, and that opening one never gives another more. |
| **A tap sings only while its flow lies within its singing range.** It always has a note then, and a shut tap never has one. | Tests check its pitch, and how soon it fades. |
| **Each pipe delays a knock by a whole number of ticks,** which is the pipe's length when the pulse sets off. The pulse arrives once, less what its cushion takes. It bangs if it has met an elbow, a dead end, a shut tap or the boiler, and not otherwise. | Tests check how long a tick lasts. |
| **No reflection is stronger than the pulse that caused it,** and nor are all of its echoes together, or its bang. Each echo is a set share, which at a tap depends on the opening, and leaves by a pipe of the fitting that was reached. Nothing else sets off but snaps. Without a snap, the total in the pipes never grows, and it falls whenever a pulse reaches a fitting. | The proof is about strength. Tests check that a weaker knock sounds quieter, that no bang peaks above its snap, and that the pipes fall silent in the end. |
| A turn is a snap just when the rule under "Knocks" says so, and easing never is. The next tick has one bang for each snap. | Tests check that a written knock always makes a snap. |
| Recording one tap never changes another's part, and playing along changes none. The ghost only records a tap where the player had it, or at rest. A turn or a held key that it's shown in a recording becomes the part's last move, and takes the tap from it. | Tests check that the page shows it every turn, and that it records all that's played. |
| The ghost picks every move that's due, except a muted part's, those of a tap that's being recorded, and any that the player has just made in a recording. | Tests check that a lap plays back and knocks as it was recorded, on all the taps together. |
| Play, and Record from rest, take the ghost to tick 1, and it first moves each tap that it plays to tick 64's opening. | Tests check that it finds that opening, and that the first lap is like the next. |
| An edit keeps the other taps' moves in order, apart from written knocks, and plans no change to its own tap outside the chosen ticks. | The edit then adds or silences knocks, which can move a tap. So tests compare every tap on every tick, before and after edits. |
| When its parts change, the ghost keeps its place in the lap, and moves the taps to suit without a knock. | Tests check that it plays what the roll shows, also just after an edit, an undo or a mute. |
| After an edit or a recording, Undo gives back exactly the parts from before it, and there's nothing to redo. Redo gives back exactly those that were undone. Unchanged parts add nothing to undo. | Tests check that the page remembers each change, and that a long run of them comes back in order. |
| Making bare pipes loose changes no flow, no note, and no knock's tick or strength. The boost applies only on a loose pipe, and never turns a bang down. | Tests check how loud a loose bang really is. |
| Keeping, saving and putting back a tune each leave every kept tune under its number, and give a new one a number that has never been used. A removal takes only its own tune, and only after a yes. | Tests check which tunes get kept, and that the browser gives them back, with several tabs, with no room, and with the page left at any moment. |
| No link gives a tune of more than 20,000 moves. | Tests check that a link gives its tune back, even one of 20,000. |
| While there's sound, queuing bangs and yelps for the synth loses none that are waiting. | The synth may still drop them. Tests compare what it's sent with what the rules give. |

The proofs take the tables in rules/plumbing.stet as given: what's joined to what, the singing ranges, and what each cushion lets through. They share the code's limit for the faintest pulse, which a test pins, and they say nothing about a call that panics. The yes before a removal, and the synth's queue, rely on Stet's experimental model of a page.

Everything else is only tested, including the bather, the keys and fingers, the drawings and the synth's samples. Two tests run only with `--scripts`. test/hands.py tries the open list of pipes, the middle button and a gliding page. test/listen.py records the built page's left speaker, and is the only check that the synth is plugged in. Touch is only emulated, and nobody has yet judged the sound by ear.

## The other rules

### Knocks

- A snap is turning an open tap right off while it's passing a liter a minute or more, or if it was passing that much on the last tick and hasn't been shut or eased since. The greater of those flows gives the pulse its strength. A tap that's left open never knocks, so turning the Bath from 100% to 1%, and shutting it after the next tick, is silent.
- Pressing Record, and the start of a recorded lap, each count as a tick in that rule. Hush and Stop ease the taps.
- A snap's pulse sets off on the next tick. Several snaps of one tap within a tick make one pulse, the strongest.
- Pulses that travel together add up, so an echo may be louder than the one before it. The faintest die out.
- The loops that lengthen a pipe are smooth, and don't bang.

### Recording and playing back

- A recording replaces only the parts of the taps that are turned in it. Each lap begins with those taps as the recording found them, except that a tap whose part was replaced is at rest until the player first turned it.
- **A note that's held during a recording is in the new part,** whatever the ghost was doing with that tap. Pressing a key counts as a turn, even if the tap is on that note already. A key that's down when Record is pressed counts as pressed then, so it starts the recording.
- **The ghost knocks just as the player did.** A recording that's made in one go, on any number of taps, snaps on the same ticks of every lap and as hard, also once it's saved. That lasts while the pipes and the other taps stay as they were. So recording another part may change the earlier ones' knocks. A snap that an earlier version recorded during another tap's drag may differ too.
- **Left alone, the ghost plays what the roll shows, and the first lap is like the rest,** for old tunes too. Whether it's started by Play, by Record or with a chosen tune, it plays any note or snap that's carried over from tick 64, and starting makes no other knock.

### Editing, muting and Undo

- **An edit changes only its own tap, on its own ticks.** Every other opening and knock stays, though the taps share the water, so notes bend and knocks get harder or softer. A tap that was eased shut stays silent.
- A written note has the opening that its key would find on each tick, given the other parts, muted or not, and the remaining taps as they stand. Short of water, it's wide open. The openings are then fixed. Knocks stay, and a note ends without one.
- A written knock snaps its tap on the flow from before that tick, and the tap goes straight to that tick's opening. If the flow is under a liter a minute, the tap is flung open first, as by Snap. So is the tap of a recorded snap that an edit has left with too little water.
- A drag along the knocks puts one on every tick, or takes them off if it began on one.
- A drag takes effect when it's let go, and does nothing if it's interrupted. There's no editing from when Record is pressed until the recording ends.
- A tap with no part gets one, which is at rest on the other ticks. A part that's left at rest throughout, with no knocks, is removed. With no parts left the ghost stops, and it waits for Play even if Undo brings one back.
- An edit, Undo or Redo is heard from the next tick. If it changes a part's openings, the tap is eased to where the part now has it, or to rest if the ghost isn't playing it. A muted tap is left alone.
- Muting a part eases its tap to rest, and leaves it to the player. The roll shows the other parts with the water that this gives them, and the muted one in gray, as it would sound. Muting isn't saved or undone, and outlasts the removal of its part. Recording that tap, or choosing a tune, ends it.
- The last 200 edits and recordings can be undone, until a tune is chosen or the page is reloaded. Undo during a recording abandons it, even before its first turn. Redo can't bring that back, and still has what it had.

### Keys and fingers

- **While the page stays loaded, a key keeps a tap open only while it's down.** Leaving the window, opening the list of pipes or the browser's menu, or dragging text lets go of the held keys, and their taps snap.
- After Hush, Escape or a change of tune, a key that's still down does nothing until it's pressed again. Stop, Mute and Undo leave it held.
- **Scrolling the page never changes the tune, starts a recording or makes a knock.** So a finger sets a slider only once it has gone sideways, or when it lifts without having moved. Up to 16 pixels counts as not moving. A finger that stops the page while it glides does nothing else.
- A swipe on the picture scrolls the page, unless it starts on a wheel.
- A finger on Snap knocks once, when it lifts without having moved, whatever the other fingers are holding.

### Sound and loose pipes

- **No bang sounds louder than the snap that it came from.** Heard alone, in the louder speaker, it peaks no higher, for any lengths, cushions and loose pipes, even if they're changed on the way. Where the pulses of several snaps have joined, their bang may be louder than any one.
- **No bang is quieter on a loose pipe than on a bare one.** A knock that arrives along a pipe that's loose by then bangs at about twice the peak, and at the same pitch. A snap's own bang is as on a bare pipe.
- Where twice would be louder than the snap, the bang stops a tenth or a fifth under that as a rule, since its click is noise and moves its peak. For joined pulses, the limit is the two strongest snaps with their energies added, however faint one's echo was.
- A bang's flash, and its mark under Heard, are sized by its strength and by how far it was turned up. Its bulge in the pipe is as on a bare one.
- A loose pipe has no cushion, and is saved, kept and linked as a cushion is.
- A note that leaves its range fades, so that it doesn't click. It's under a hundredth of its level after 0.04 seconds and gone after 0.08, and the room rings on briefly.
- If the page or its sound stalls, the bangs and yelps that were held up may be dropped.

### Kept tunes and links

- When another tune takes the place of yours, even from another tab, yours is kept under a number if its pipes, its parts or its chord are new.
- With no parts, two or more singing taps are a chord. It's kept with its taps, pipes and tempo, unless one with the same taps and pipes is kept already. Fewer singing taps are no reason to keep a tune, and nor is playing along with the ghost. Pipes that a kept chord already has aren't new.
- **A kept tune is there, in every tab, until the player removes it** with the × beside it. A long list scrolls.
- Removing a tune doesn't change what's playing. If that's the removed tune, it isn't kept again when it's left, unless its pipes, its parts or its chord are different by then.
- A kept tune that's left at a new tempo, and is otherwise the same, remembers that tempo under its own number. Choosing it again counts as leaving it. A tab that hasn't changed the tempo doesn't put an older one back. The built-in tunes always come back at their own.
- If the browser has no room to save, the page says so, and drops nothing that's kept. The new tune is listed until the page is left, and is saved once removing another makes room. If another tab saves meanwhile, this one can save nothing more until it's reloaded.
- Two tabs that save within a few milliseconds can write over a tune that has just been kept. Any open tab that saw it then puts it back, under a new number if its own was taken.
- A link that's been cut short, or has too many moves, is refused with a notice, and changes nothing. A tune that's saved in the browser has no such limit.

## The code

The code is in site/src. Each of these folders imports only from those above it.

- rules/ has the bathroom, the ghost and the tunes, as plain values and functions.
- sound/ has the synth.
- drawing/ works out sizes, paths and places for the picture and the roll.
- state/ has what the page knows now, the clock, and what the controls and the taps' keys do.
- views/ has the markup, and follows the pointers.

Beside them, app.stet lays out the page, commands.stet has the shortcuts, saving.stet keeps and links tunes, and speaker.stet tells the synth what to play. In the code, a `Step` is a tick's place in the lap.

Of Stet's parts, the page uses the look, icons, toasts, dialog, tabs, extra/undo and widgets/shortcuts. The taps' keys don't use shortcuts, since they're held and let go. The roll doesn't use extra/data_table, whose rows are records with fields to type in, or extra/zoomable, which takes the drags and the arrows that the roll writes with. Nor does it use widgets/list_keys, since its cursor moves two ways and makes stretches. views/pointers.stet doesn't use extra/gestures, which joins all the fingers into one motion, and counts a tap only if it's alone.
