# Reviews

A bug is still open unless it's marked as fixed. The owner has answered the questions: a loose bang may not be louder than its snap, that limit is for a bang heard alone, and all the rest stays as it is.

## 2027-01-09, of 3df15c9

I played the built page in headless Chromium by mouse, keys and touch, and recorded its left speaker. I tried second takes, edits under a mute, Undo, two tabs, full and damaged storage, cut links, a link of 20,000 moves, a slow network and stalls.

I found no breach of SPEC.md's four rules. In 257 random sessions of recording, editing, muting and undoing, the ghost then played just what the roll showed, on first laps and later ones. On 1,500 random sets of pipes, two thirds of them made loose, no strong echo peaked above its snap.

### Bugs, worst first

Each begins on a fresh page.

1. **A second take loses a held note, if the ghost is already singing it.** Fixed.
   - Input: press Record, hold the A key for 3 s, and let the recording run out. The Basin has C6 on ticks 1 to 24, and a knock. Press Stop and then Record, hold A for 2 s, and let go.
   - Right: the new part has 2 s of C6 and then a knock. Holding a key sings, and recording a tap again replaces its part with what was played.
   - Seen: C6 sounds while the key is down, but the panel still says "The ghost is watching". The new part is one knock and no note, and has replaced the old one. If the first note was only 1 s long, the ghost shuts the tap under the held key, and nothing is recorded at all. The note is also lost in a recording that another tap has already begun.

2. **Water Hammer's first snap is sometimes not heard.**
   - Input: press Three A.M., then Stop, wait 3 s, and press Water Hammer. Do it several times.
   - Right: the Cistern's snap sounds on tick 1 every time, as in the ticket's case 6. README.md lets a bang be dropped only in a stall, and no frame took over 17 ms.
   - Seen: it was missing from the speaker in 5 of 30 tries, so the first bang was its echo, three ticks later. Coming from a tempo of 60, it was missing in 7 of 30, and from 120, in none.
   - It can also be missing when Water Hammer is the page's first press. With each request held up by 50, 100 or 200 ms, that was so in 8 of 24 tries, and with no delay, in none of 12.

3. **While a part is muted, the roll can show a knock that can't be taken off.**
   - Input: press Record, set the Bath to 100% and the Basin to 13%, wait a second, set the Basin to 0%, and press Finish. Mute the Bath's part, and show the Basin's. It now has a knock where it shuts, which bangs on every lap. Press that knock, or rub out from its tick on.
   - Right: the knock goes. The roll itself says "Press to take the knock off."
   - Seen: it stays and goes on banging, and nothing says why.

4. **On a phone, a drag changes ticks outside the bar that's shown.**
   - Input: at 390 wide, write the Basin's C6 on ticks 1 to 64. Choose Bar 2 and Rub out, and drag a finger from tick 24 leftward onto the rows' names.
   - Right: ticks 17 to 24 are rubbed out. The drag should stop at the edge of what's shown, as it does with the whole lap.
   - Seen: ticks 15 to 24 are, so the end of bar 1 is erased out of sight. Undo brings it back, if the player notices.

5. **After a short stall, bangs are played off the beat.**
   - Input: put the Basin's knock on every tick, with a towel on every pipe, and play it at 120 bpm. Keep the page busy for 80 to 300 ms, which I did from the console.
   - Right: each bang is on the beat or dropped. README.md says "They're never played off the beat."
   - Seen: in 5 of 9 stalls, the held-up bang came 48 to 77 ms late, where a tick is 125 ms. Those after it were late too, and caught up by 2 ms a tick.

6. **A key that's held through Escape knocks afterward, and shuts off the shower.** Fixed.
   - Input: hold D, press Escape, and let go of D.
   - Right: silence, with the shower at rest. Escape quiets every tap, and Hush doesn't knock.
   - Seen: the note stops, but letting go snaps the Hot shower's dribble with a bang, and leaves it shut.

### For the owner to decide

README.md allows each of these. I tried them, and they could hurt a player.

- **Leaving in the middle of a recording loses the old part for good.** Write a Basin part, press Record, tap Z, and then reload or choose another tune. Only the one knock is saved, and Undo is gone. Should the part from before an unfinished take be kept?
- **Taps that are set beside a kept recording aren't kept.** Choose a kept tune, open the Cistern and the Bath as a drone, and go to another tune and back. The drone is gone, with no notice.
- **Hush or Escape wipes a chord that hasn't been kept yet,** and it can't be undone.
- **Snap is silent on a tap that's barely open,** such as the Bath at 5%, though it bangs on one that's shut.
- **The elbow next to a snap gains little from Loose.** With the Cistern snapped from 45%, it goes from 0.57 to 0.65, where the ticket asks for about twice.
- **If what's saved is cut short, every kept tune vanishes with no notice.** The text is left under `shower-pipes.unread`, which the page never offers. I could cause this only by hand.

## 2027-01-09, of 4ee9763

A second review of the same code, which looks where the first didn't. Its bugs aren't repeated here. I played the built page in headless Chromium and recorded both speakers. Touch was emulated, and nothing was judged by ear.

I tried several fingers, scrolling and pinching, ten screen sizes, keys held through the pipe list and the Remove dialog, and changes of tempo. These went well:

- all 18 keys' notes, Undo with the focus on a slider, the list or the roll, and reaching every pipe in the picture
- links opened twice or with text added, Back and Forward, a tab hidden during a recording, and blocked storage
- 1,000 kept tunes, 30 frames a second, a processor four times slower, and sample rates from 16 to 96 kHz
- three minutes of six knocks a tick on loose pipes, which didn't clip

### Bugs, worst first

Each begins on a fresh page.

1. **On a phone, scrolling from a slider changes the tune.** Fixed.
   - Input: at 390 by 844, go to the foot of the page. Put a finger near the right end of Length, and swipe straight down to scroll back.
   - Right: the page scrolls and nothing else changes, as when a swipe starts on the roll.
   - Seen: it scrolls, and the Old bidet pipe goes from 4 ticks to 8. That's saved, and can't be undone.
   - The taps' sliders do it too. Press Rising Damp and Record, and scroll back toward the taps with a swipe that starts on the Bucket's slider. That starts the recording, and replaces the Bucket's melody with one turn to 83%.

2. **Snap does nothing while another finger is on the screen.** Fixed.
   - Input: at 390 by 844, hold the Cistern's slider or wheel with one finger, and tap the Basin's Snap with another. Or drum on the Basin's and the Bath's Snap, so that the two touches overlap.
   - Right: each press knocks. The instrument is for playing several taps at once, and two sliders do work together.
   - Seen: no knock. Five overlapping pairs made none at all, and both pressed together put nothing in a recording. One finger alone works.

3. **On a phone that's held sideways, the picture traps the page.** Fixed.
   - Input: at 844 by 390, swipe up on the wall or the floor of the picture, to reach the controls.
   - Right: the page scrolls, since the swipe isn't on a wheel, and the sliders, the tunes and Record are all below.
   - Seen: it doesn't move. The picture is 413 high, so it fills the screen once the heading has gone by. Then none of 14 swipes across it, up or down, moved the page. Only the 16 pixels at each side still scroll it.

4. **A key that's let go while the list of pipes is open stays held.** Fixed.
   - Input: hold A, click the list under Pipework, let go of A, and choose a pipe.
   - Right: the Basin snaps shut, as it does if the key is let go in the Remove dialog, or if the window loses the focus.
   - Seen: C6 drones on, in 3 of 3 tries. Hush stops it, but the next press of A is silent. If Z is tapped instead, letting it go brings the C6 back, with no key down.

5. **A jump in tempo drops bangs.**
   - Input: put the Basin's knock on every tick, with a towel on every pipe and the shower shut. Play it at 60 bpm, and click the far end of Tempo.
   - Right: every snap sounds. README.md lets a bang be dropped only in a stall.
   - Seen: in 9 of 16 tries, one or two snaps flashed in the picture and never reached the speakers. Without the click, none was missing in 3 tries. The first review's bug 2 is like it, but this needs no change of tune.

### For the owner to decide

README.md doesn't rule these out. I tried them, and they could hurt or surprise a player.

- **One snap's echoes can together be louder than the snap.** README.md's limit is for a bang that's heard alone, but several often land on one tick. With every pipe Loose, at full volume, the Bucket snapped from 48% peaks at about 0.65, and tick 8 peaks at 0.83. With bare pipes, tick 8 peaks at 0.63. Should the limit be on what's heard?
- **An edit in a second tab can lose the tune that the first still shows.** Write a Basin part, open the page in another tab, rub the part out there, and close that tab. The first tab still has the part, but a reload loses it, and nothing is kept.
- **A recording that's been undone is lost when a tune is chosen.** Record, press Undo, and press Rising Damp. Redo is gone and nothing is kept, with no notice.
- **Escape doesn't cancel a drag on the roll.** The note is still written when the mouse is let go, though README.md says that an interrupted drag does nothing. Should Escape count?
- **With reduced motion, no bang's flash is ever shown,** so the picture doesn't show which fitting banged, or that Loose made it louder.
