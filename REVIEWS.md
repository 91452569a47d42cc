# Reviews

## 2027-01-09, of 3df15c9

I played the built page in headless Chromium by mouse, keys and touch, and recorded its left speaker. I tried second takes, edits under a mute, Undo, two tabs, full and damaged storage, cut links, a link of 20,000 moves, a slow network and stalls.

I found no breach of SPEC.md's four rules. In 257 random sessions of recording, editing, muting and undoing, the ghost then played just what the roll showed, on first laps and later ones. On 1,500 random sets of pipes, two thirds of them made loose, no strong echo peaked above its snap.

### Bugs, worst first

Each begins on a fresh page.

1. **A second take loses a held note, if the ghost is already singing it.**
   - Input: press Record, hold the A key for 3 s, and let the recording run out. The Basin has C6 on ticks 1 to 24, and a knock. Press Stop and then Record, hold A for 2 s, and let go.
   - Right: the new part has 2 s of C6 and then a knock. Holding a key sings, and recording a tap again replaces its part with what was played.
   - Seen: C6 sounds while the key is down, but the panel still says "The ghost is watching". The new part is one knock and no note, and has replaced the old one. If the first note was only 1 s long, the ghost shuts the tap under the held key, and nothing is recorded at all. The note is also lost in a recording that another tap has already begun.

2. **Water Hammer's first snap is sometimes not heard.**
   - Input: press Three A.M., then Stop, wait 3 s, and press Water Hammer. Do it several times.
   - Right: the Cistern's snap sounds on tick 1 every time, as in the ticket's case 6. README.md lets a bang be dropped only in a stall, and no frame took over 17 ms.
   - Seen: it was missing from the speaker in 5 of 30 tries, so the first bang was its echo, three ticks later. Coming from a tempo of 60, it was missing in 7 of 30, and from 120, in none.
   - It can also be missing when Water Hammer is the page's first press. With each request held up by 50, 100 or 200 ms, that was so in 8 of 24 tries, and with no delay, in none of 12.

3. **While a part is muted, the roll can show a knock that can't be taken off.**
   - Input: press Record, set the Bath to 100% and the Basin to 13%, wait a second, set the Basin to 0%, and press Finish. Mute the Bath's part, and show the Basin's. It now has a knock where it shuts, which bangs on every lap. Press that knock, or rub out from its tick on.
   - Right: the knock goes. The roll itself says "Press to take the knock off."
   - Seen: it stays and goes on banging, and nothing says why.

4. **On a phone, a drag changes ticks outside the bar that's shown.**
   - Input: at 390 wide, write the Basin's C6 on ticks 1 to 64. Choose Bar 2 and Rub out, and drag a finger from tick 24 leftward onto the rows' names.
   - Right: ticks 17 to 24 are rubbed out. The drag should stop at the edge of what's shown, as it does with the whole lap.
   - Seen: ticks 15 to 24 are, so the end of bar 1 is erased out of sight. Undo brings it back, if the player notices.

5. **After a short stall, bangs are played off the beat.**
   - Input: put the Basin's knock on every tick, with a towel on every pipe, and play it at 120 bpm. Keep the page busy for 80 to 300 ms, which I did from the console.
   - Right: each bang is on the beat or dropped. README.md says "They're never played off the beat."
   - Seen: in 5 of 9 stalls, the held-up bang came 48 to 77 ms late, where a tick is 125 ms. Those after it were late too, and caught up by 2 ms a tick.

6. **A key that's held through Escape knocks afterward, and shuts off the shower.**
   - Input: hold D, press Escape, and let go of D.
   - Right: silence, with the shower at rest. Escape quiets every tap, and Hush doesn't knock.
   - Seen: the note stops, but letting go snaps the Hot shower's dribble with a bang, and leaves it shut.

### For the owner to decide

README.md allows each of these. I tried them, and they could hurt a player.

- **Leaving in the middle of a recording loses the old part for good.** Write a Basin part, press Record, tap Z, and then reload or choose another tune. Only the one knock is saved, and Undo is gone. Should the part from before an unfinished take be kept?
- **Taps that are set beside a kept recording aren't kept.** Choose a kept tune, open the Cistern and the Bath as a drone, and go to another tune and back. The drone is gone, with no notice.
- **Hush or Escape wipes a chord that hasn't been kept yet,** and it can't be undone.
- **Snap is silent on a tap that's barely open,** such as the Bath at 5%, though it bangs on one that's shut.
- **The elbow next to a snap gains little from Loose.** With the Cistern snapped from 45%, it goes from 0.57 to 0.65, where the ticket asks for about twice. This is README.md's open question.
- **If what's saved is cut short, every kept tune vanishes with no notice.** The text is left under `shower-pipes.unread`, which the page never offers. I could cause this only by hand.
