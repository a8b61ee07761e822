# Reviews

## 2027-01-09, of 3544ea2

I found no bug in the rules or in keeping a ride, and one small place where the page and README.md
disagree.

I read the Stet code, and played the built page in Chromium with emulated phones. I didn't listen to
it or measure its sound, and didn't run the gate.

- Seven whole rides of random keys, left and carried on 429 times by a reload, a closed tab or a second
  window. Each came back as it was left, the pennies always came to 80, and each was recorded once.
- A hush across a reload, a closed tab and a browser that was quit. A frozen tab, Back to a page whose
  ride had been taken, and a killed browser. Storage that was full or refused.
- A kept ride that was cut in half or empty, and seven with a good checksum and a broken rule. All were
  reported as damaged.
- Double taps where a new button appears under the finger, such as "Give it up", "Answer" and "Hush".
  None pressed the second button. Keys while the rules are open, and Ctrl+R with a claim picked.

### Bug

1. **Where nothing can be kept, the game doesn't play "without a word"** (small).
   - Input: refuse the page its storage, at 375 by 667. Start the ride and turn on the picture.
   - Right answer: README.md says "If the browser can't keep anything, the game plays on without a word".
   - What it did: "Your changes couldn't be saved on this device" covered Sweep, Compare, Hush, Challenge
     and Claim. It was still there after 30 seconds, and went when dismissed. With no setting changed,
     it appears at the surface. It showed before rides were kept too, so the ticket's "plays as it does
     today" is met, and it may be the sentence that's wrong.

### For the owner to decide

1. **A crash just after the surface loses the whole ride.** I finished a ride, saw "Rides 1", and killed
   the browser five seconds later. Then there was no record, and nothing to carry on. README.md allows
   for losing the record's last minute, but a crash one press earlier would have lost nothing.
2. **Nothing says when a ride has stopped being kept.** With storage full, I played from level 4 to
   level 5 and reloaded. The ride was gone, with no notice before or after. README.md chose this.
3. **After a reload at 667 by 375, "Carry on" is out of sight,** 34 pixels below the screen, though it
   has the focus. README.md lets the first screen scroll. At that size the rivals' names also run into
   the heading of a ride's standings. At 844 by 390, the logbook's gains need a sideways scroll.
4. **Making a claim ends your hush.** I paid for one and claimed half a second later, and my cards were
   back in the hum. A test asks for this, but README.md and "How to play" just promise six seconds.
5. **A hush can be stretched for nothing.** I carried on in a second window five seconds into one, and
   got six more. README.md names this gap.
6. **The rivals' hands can be read in the browser's storage** during a round. README.md names this too.
7. **After a crash, the first screen briefly offers an older state of the ride, or none.** That lasted
   20 to 30 ms, or 100 ms on a processor slowed six times. A scripted press in that time lost nothing,
   but was answered with "Your ride was carried on or given up in another tab".
