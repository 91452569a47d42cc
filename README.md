# The Singing Shower Pipes

An instrument made of a dreadful old bathroom. Half-open taps whistle, slammed ones send knocks round the pipes, and the man in the shower yelps along. The page synthesizes all of its sound.

## Playing it

- **Sing.** Ease a tap open, by its slider or by dragging its wheel, until its needle is in the gold. Each tap has an octave of A minor pentatonic. Open another, and it steals flow and bends the first one's note down.
- **Knock.** Press Snap, click an open wheel, or flick a tap shut. The pulse clangs at bends and comes back from dead ends. A tap that's eased shut makes no knock.
- **Use the keyboard.** Each tap has a column of three keys, from Q, A and Z to Y, H and N. Hold one to sing, and let go to snap. Escape quiets every tap.
- **Do some plumbing.** Click a pipe to lengthen it, which makes its knocks later and lower, to wrap it in a sock or a towel, or to let it hang loose, which makes its knocks bang louder.
- **Teach the ghost.** Record four bars, and it repeats them while you play along. Recording again replaces only the taps that you turn. It knows four tunes already.
- **Write on the roll.** Choose a tap above the roll to see its part, or Heard for what's been played. Drag along a note's row to write it, press in the bottom row to put a knock or take it off, or choose Rub out and drag. A bent note lies between two rows, and the line underneath reads out the tick that you point at. On a phone, a bar can fill the roll.
- **Write by keyboard.** With the focus on the roll, the arrows, Page Up, Page Down, Home and End move, and with Shift they make a stretch. Enter or Space uses the tool, and Delete or Backspace rubs out.
- **Mute a part, or take it back.** Undo and Redo are beside Mute, and are Ctrl+Z and Ctrl+Shift+Z, or Command on a Mac.
- **Keep and share.** Your tune is saved in the browser. When another takes its place, even from another tab, it's put aside under a number if its pipes, its recording or its chord are new. It stays until you remove it, with the × beside it. Copy link puts the whole tune in an address.

Sound starts at the first press, stops while the tab is hidden, and needs https or localhost.

    stet run --watch       # serves it at http://127.0.0.1:8080
    stet prove             # proves the claims
    stet test              # runs the tests, some of them in Chromium
    stet test --scripts    # also plays and listens to the built page, which needs Python 3.10
    stet release           # writes the site to site/dist

It's written in Stet, whose pages are experimental. It has been tried only in Chromium.

## The rules that it keeps

These are proved for every setting of the taps and pipes. The files are in site/src/rules.

The proofs stop where a note, a bang or a move has been worked out. That the page then makes the move, draws it and sounds it on time is only tested, and REVIEWS.md has cases where a bang is late or missing.

| Rule | What's proved | Where the proof stops | Files |
|-|-|-|-|
| At every junction, steady flow in equals flow out. | That holds exactly at each tee and bend. A dead end or a shut tap passes nothing, and the taps' flows add up to the main's. | How much water an open tap gets is only tested. | flow.stet |
| A tap sings only while its flow lies within its singing range. | A tap has a note when its flow is in range, and has none otherwise. A shut tap never has one. | Its pitch, and how soon it fades, are only tested. | song.stet |
| Each pipe delays a knock by a whole number of ticks. | A snap's pulse or an echo starts exactly as many ticks from the far end as the player has made its pipe long, and comes one tick nearer on each tick. It arrives once, when it's due, less what its cushion takes. It then bangs if it has met an elbow, a dead end, a shut tap or the boiler, and not otherwise. | How long a tick lasts is only tested. | lane.stet, knocks.stet, bathroom.stet |
| No reflection is stronger than the pulse that caused it. | No echo is, and nor are all of a pulse's echoes together. Each is a set share of its own pulse, which at a tap depends on how far that's open, and it leaves by a pipe of the fitting that the pulse reached. Nothing else sets off but snaps. No bang is stronger than the pulse that made it, though pulses that meet in step add up. The total in the pipes never grows without a snap, and falls whenever a pulse reaches a fitting. | It's about a knock's strength. That a weaker one sounds quieter, and that no bang peaks above its snap, are only tested. | echo.stet, knocks.stet, bathroom.stet |

These are proved too:

- **Snaps.** Turning a tap is a snap just when the rule under "Knocks and the ghost" says so, and easing one never is. The next tick bangs once for each snap.
- **Recording.** Recording one tap never changes the ghost's parts for the others, and playing along outside a recording teaches it nothing. It only learns to put a tap where the player had it, or at rest. In a recording, a turn or a held key that it's shown becomes the last move of that tap's part, and takes the tap from it. That the page shows it every one, and that it learns all that's played, are only tested.
- **Playing back.** The ghost picks every move that's due, except a muted part's, those of a tap that's being recorded, and any that the player has just made in a recording. That its moves knock as the player's did is only tested.
- **Editing.** An edit keeps the other taps' moves in order, apart from written knocks, and plans no change to its own tap outside the chosen ticks. It then adds or silences knocks, which can also move a tap, and that isn't proved. So it's only tested that every tap ends up with the right opening and knock on every tick.
- **Undo.** After an edit or a recording, Undo gives back exactly the parts from before it, and there's nothing to redo. Redo gives back exactly those that were undone. If the parts haven't changed, nothing is added to undo. That the page remembers each edit and recording, and that a long run of them comes back in order, are only tested.
- **Changing parts while it plays.** The ghost keeps its place in the lap, and makes no knock as it moves the taps to suit. That they end up where the roll has them is only tested.
- **The first lap.** Play, and Record from rest, take the ghost to tick 1, and it first moves each tap that it plays to tick 64's opening. Finding that opening, and that the first lap's notes and snaps are the same as the next one's, are only tested.
- **Loose pipes.** Making bare pipes loose changes no flow, no note, and no knock's tick or strength. The boost that sound/loose.stet works out never turns a bang down, and applies only on a loose pipe. What's heard is only tested: that a loose bang is never quieter, is about twice as loud, and stays under its snap.
- **Kept tunes.** Keeping a tune, saving and putting back a lost tune each leave every kept tune under its number, and give a new one a number that has never been used. A removal takes only its own tune, and only after a yes. Which tunes get kept, and that the browser stores them and gives them back as they were, are only tested.
- **Links.** No link gives a tune of more than 20,000 moves. That one of 20,000 opens is only tested.
- **The way to the synth.** While there's sound, queuing new bangs and yelps for the synth loses none that are waiting (sound/output.stet). The synth may still drop them once it has them.

The proofs take the tables in plumbing.stet as given: what's joined to what, the singing ranges, and what each cushion lets through. They also share the code's limit for the faintest pulse, which a test pins. They say nothing about a call that panics. The yes before a removal, and the synth's queue, rely on Stet's experimental model of a page.

Everything else is only tested:

- that opening one tap never gives another more, each tap's pitches, and that the pipes fall silent in the end
- the bather's temperature and yelps, that a whole lap plays back as it was taught, on all the taps together, and links
- that the ghost plays what the roll shows, also just after an edit, an undo or a mute, and that a written knock is always heard
- edits, by playing generated and built-in tunes before and after, and comparing every tap on every tick
- saving, with several tabs open, with no room, and with the page left at any moment
- the synth, by measuring its samples for pitch, fading, silence and clipping, and each echo's peak against its snap's
- the page, by reading back its figures and drawings, and comparing what it sends the synth with what the rules give
- keys and fingers: that a held note is in the new part, that only a key that still counts moves a tap, that scrolling changes nothing, and that each press on Snap counts once. Touch is emulated, and hasn't been tried on a real phone. test/hands.py tries the open list of pipes and a gliding page, and runs only with `--scripts`.
- the browser's own output. test/listen.py plays the built page in Chromium, and records what reaches the left speaker. It listens for a note, a knock, a loose pipe's thunk, a yelp and silence, and for a held key being let go when the window loses the focus. It's the only check that the synth is plugged in, and it runs only with `--scripts`.

Nobody has yet judged the sound by ear.

## Where the brief was silent

### Knocks and the ghost

- A tick is a quarter of a beat. A snap's pulse sets off on the next tick, so every bang is on the beat.
- A snap is turning an open tap right off while it's passing a liter a minute or more, or if it was passing that much on the last tick and hasn't been shut or eased since. The greater of those two flows gives the pulse its strength. Snapping one tap several times within a tick makes one pulse, the strongest.
- Only shutting a tap knocks. One that's left open never does, however much flow it has lost. So turning the Bath from 100% to 1%, and shutting it after the next tick, is silent. Hush and Stop ease the taps, and don't knock.
- **The ghost knocks just as the player did.** A recording that's made in one go, on any number of taps, snaps on the same ticks of every lap and as hard, and so does a saved one. That lasts while the pipes, and the taps that it doesn't play, stay as they were. A part that's recorded over the ghost shares the water with its other parts, so their knocks may change. So may a snap that an earlier version recorded in the middle of another tap's drag, since it didn't save where that tap was.
- **The first lap is like the rest,** for old tunes too. When the ghost starts from rest, by Play, by Record or with a chosen tune, the taps that it plays are eased to where tick 64 leaves them, just before tick 1. So a note or a snap that's carried over is heard, and starting makes no other knock.
- Each lap begins with all its taps as the recording found them. That, and pressing Record, count as a tick in the rule for a snap, so no flow from before them is used.
- **A note that's held during a recording is in the new part, whatever the ghost was doing with that tap.** Pressing a key counts as turning its tap, even if it's on that note already. A key that's down when Record is pressed counts as pressed then, so it starts the recording.
- Recording a tap again replaces its part. The new part has it at rest until the player first turns it. At rest the shower dribbles, and the other taps are shut.
- A pulse keeps the delay that it set off with, if its pipe is changed on the way.
- Pulses that meet in step add up, so an echo may be louder than the one before it, though never than what caused it. The faintest die out.
- The loops that lengthen a pipe are smooth and don't bang. Elbows, dead ends, shut taps and the boiler do.

### Writing on the roll

Three rules always hold:

- **An edit changes only its own tap, on its own ticks.** Every other opening and knock stays, though the taps share the water, so notes bend and knocks get harder or softer. A recorded snap that an edit leaves with too little water is flung open first from then on, and a tap that was eased shut stays silent.
- **Undo gives back exactly the parts that there were, and Redo exactly those that were undone.**
- **Left alone, the ghost plays what the roll shows,** from the first lap on.

And these are the details:

- A written note has the opening that its key would find on each tick, given the other parts, muted or not, and the remaining taps as they stand. Short of water, it's wide open. The openings are then fixed. Knocks stay, and a note ends without one.
- A knock snaps its tap on the flow from before that tick, and the tap goes straight to that tick's opening. If that's under a liter a minute, it's flung open first, as by Snap.
- A tap with no part gets one, at rest on the other ticks. A part that an edit leaves at rest throughout, with no knocks, is removed. With no parts left the ghost rests, and it waits for Play even if Undo brings one back.
- A drag along the knocks puts one on every tick, or takes them all off if it began on one.
- A drag takes effect when it's let go, and does nothing if it's interrupted. It's heard from the next tick, and the lap goes on. There's no editing from when Record is pressed until the recording ends.
- When an edit, Undo or Redo changes a part's openings, its tap is eased to where the part now has it, or to rest if the ghost isn't playing it. A muted tap is left alone.
- A muted part's tap is eased to rest, and is then the player's. The roll shows the other parts with the water that this gives them, and the muted one in gray, as it would sound. Muting isn't saved or undone, and outlasts the removal of its part. Recording that tap, or choosing a tune, ends it.
- An edit or a recording that changes something is a step, and the last 200 are remembered until a tune is chosen or the page is reloaded. Undo during a recording abandons it, even before its first turn. That isn't a step, so Redo can't bring it back, and still has what it had.

### Keys and fingers

- **With no key down, no key keeps a tap open.** Leaving the window, opening the list of pipes or the browser's menu, or dragging text lets go of the held keys, and their taps snap.
- After Hush, Escape or a change of tune, a key that's still down does nothing until it's pressed again.
- **Scrolling the page never changes the tune, starts a recording or makes a knock.** So a finger sets a slider only once it has gone sideways, or when it lifts without having moved. Up to 16 pixels counts as not moving. A finger that stops the page while it glides does nothing else.
- A swipe on the picture scrolls the page, unless it starts on a wheel.
- A finger on Snap knocks once, when it lifts without having moved, whatever the other fingers are holding.

### Sound

- **No bang sounds louder than the snap that it came from.** Heard alone, in the louder speaker, it peaks no higher, for any lengths, cushions and loose pipes, even if they're changed on the way. Where the pulses of several snaps meet in step, their bang is of them all, and may be louder than any one.
- A note that leaves its range fades, so that it doesn't click. It's under a hundredth of its level after 0.04 seconds and gone after 0.08, and the room rings on briefly.
- If the page or its sound stalls, the bangs and yelps that were held up may be dropped. They're never played off the beat.

### Loose pipes

Two rules always hold:

- **Making a bare pipe loose changes no flow, no note, and no knock's tick or strength.**
- **No bang is quieter on a loose pipe than on a bare one.**

And these are the details:

- A loose pipe has no cushion, and is saved, kept and linked as a cushion is.
- A knock that arrives along a pipe that's loose by then bangs at about twice the peak, and at the same pitch. A snap's own bang is as on a bare pipe.
- Where twice would be louder than the knock's snap, it stops a little under that, usually by a tenth or a fifth. The gap allows for a bang's click, which is noise, and moves its peak each time. If the pulses of several snaps have met, the limit is the two strongest together, with their energies added, however faint one's echo was.
- A bang's flash, and its mark under Heard, are sized by its strength and by how far its sound was turned up. Its bulge in the pipe is as on a bare one.

### Kept tunes and links

- **A tune that's been kept is there until the player removes it,** in every tab. The page asks first, and a number is never used twice. A long list scrolls.
- Removing a tune doesn't change what's playing. If that's the removed tune, it isn't kept again when it's left, unless its pipes, its parts or its chord are different by then.
- With no recording, two or more singing taps are a chord. It's kept with its taps, pipes and tempo, unless one with the same taps and pipes is kept already. Fewer singing taps are no reason to keep a tune, and nor is playing along with a recording. Pipes that a kept chord already has aren't new.
- A kept tune that's left at a new tempo, and is otherwise the same, remembers that tempo under its own number. Choosing it again counts as leaving it. A tab that hasn't changed the tempo doesn't put an older one back. The four built-in tunes always come back at their own.
- If the browser has no room to save, the page says so, and drops nothing that's kept. The new tune is listed until the page is left, and is saved once removing another makes room. If another tab saves meanwhile, this one can save nothing more until it's reloaded.
- A browser has no lock on its storage, so two tabs that save within a few milliseconds can write over a tune that has just been kept. Any open tab that saw it then puts it back, under a new number if its own was taken.
- A link that's been cut short, or has more than 20,000 moves, is refused with a notice, and changes nothing. A tune that's saved in the browser has no such limit.

## The code

site/src/rules has the bathroom as plain values and functions, sound has the synth, and views has the drawing and the controls. player.stet holds the state and the clock. Every slider is views/slider.stet's, which waits to see whether a finger is scrolling. In rules, score.stet works out what the roll shows, and editing.stet turns an edit into moves. source.stet has the snap that each knock remembers, by which sound/loose.stet limits a loose bang.

Of Stet's parts it uses the look, icons, toasts, dialog, tabs, extra/undo, and widgets/shortcuts for Undo and Redo. The taps' keys don't use shortcuts, since they're held and let go. The roll doesn't use extra/data_table's grid, whose rows are records with fields to type in, or extra/zoomable, which takes the drags and the arrows that the roll writes with. Nor does it use widgets/list_keys, since its cursor moves two ways and makes stretches. views/fingers.stet doesn't use extra/gestures, which joins all the fingers into one motion, and counts a tap only if it's alone.
