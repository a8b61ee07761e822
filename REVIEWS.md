# Reviews

## 2027-01-09, of 3544ea2

I found no bug in the rules or in keeping a ride, and one small place where the page and README.md
disagree.

I read the Stet code, and played the built page in Chromium with emulated phones. I didn't listen to
it or measure its sound, and didn't run the gate.

- Seven whole rides of random keys, left and carried on 429 times by a reload, a closed tab or a second
  window. Each came back as it was left, the pennies always came to 80, and each was recorded once.
- A hush across a reload, a closed tab and a browser that was quit. A frozen tab, Back to a page whose
  ride had been taken, and a killed browser. Storage that was full or refused.
- A kept ride that was cut in half or empty, and seven with a good checksum and a broken rule. All were
  reported as damaged.
- Double taps where a new button appears under the finger, such as "Give it up", "Answer" and "Hush".
  None pressed the second button. Keys while the rules are open, and Ctrl+R with a claim picked.

### Bug

1. **Where nothing can be kept, the game doesn't play "without a word"** (small).
   - Input: refuse the page its storage, at 375 by 667. Start the ride and turn on the picture.
   - Right answer: README.md says "If the browser can't keep anything, the game plays on without a word".
   - What it did: "Your changes couldn't be saved on this device" covered Sweep, Compare, Hush, Challenge
     and Claim. It was still there after 30 seconds, and went when dismissed. With no setting changed,
     it appears at the surface. It showed before rides were kept too, so the ticket's "plays as it does
     today" is met, and it may be the sentence that's wrong.

### For the owner to decide

1. **A crash just after the surface loses the whole ride.** I finished a ride, saw "Rides 1", and killed
   the browser five seconds later. Then there was no record, and nothing to carry on. README.md allows
   for losing the record's last minute, but a crash one press earlier would have lost nothing.
2. **Nothing says when a ride has stopped being kept.** With storage full, I played from level 4 to
   level 5 and reloaded. The ride was gone, with no notice before or after. README.md chose this.
3. **After a reload at 667 by 375, "Carry on" is out of sight,** 34 pixels below the screen, though it
   has the focus. README.md lets the first screen scroll. At that size the rivals' names also run into
   the heading of a ride's standings. At 844 by 390, the logbook's gains need a sideways scroll.
4. **Making a claim ends your hush.** I paid for one and claimed half a second later, and my cards were
   back in the hum. A test asks for this, but README.md and "How to play" just promise six seconds.
5. **A hush can be stretched for nothing.** I carried on in a second window five seconds into one, and
   got six more. README.md names this gap.
6. **The rivals' hands can be read in the browser's storage** during a round. README.md names this too.
7. **After a crash, the first screen briefly offers an older state of the ride, or none.** That lasted
   20 to 30 ms, or 100 ms on a processor slowed six times. A scripted press in that time lost nothing,
   but was answered with "Your ride was carried on or given up in another tab".

## 2027-01-09, a second review, of 246c8d7

I found two small bugs, both on the screen at the end of a ride, on touch screens. I found none in the
rules, the sound, the scores or the tallies.

I looked where the first review didn't: the sound, the picture, practice, the rivals' play, the keys
and more sizes of screen. I played the built page in Chromium, with emulated phones. I measured its
sound but didn't listen to it, and didn't run the gate.

- The real output on all nine levels of a ride, and in hushes that were carried on. Allowing for the
  steady part of the masking, every pitch was within 0.7 of a voice of its cards. With the gear stopped,
  five deals of a practice gave their exact counts.
- 600 practice deals, in which every miss, total and tally agreed with my own sums. Then 2,500 random
  keys, in which each of 67 answers went once into the right tally, and the focus was never lost.
- Tallies after Back, with another tab answering meanwhile, and with storage that was full and then
  freed. No answer was lost.
- 9,000 rides through the rules, in a test that I didn't commit. No rival made or let pass a claim that
  their hand ruled out, or challenged one that it made true. Five ways of playing deaf won at most 17
  rides in 100, and playing with the crew's own ear won 27 to 29.
- Keys after a click on the background, in the slider, the list of levels and "My ear", with Caps Lock,
  and with Enter held in a dialog. High contrast, and some twenty sizes of screen.

### Bugs

1. **On a small phone that's on its side, buttons at the surface are cut off and can't be reached.**
   - Input: a touch screen of 667 by 375. Open with 8 Gold on all nine levels, as in the ticket's case 4.
   - Right answer: every button can be pressed. README.md says that the standings fit a phone either way
     up, and that you can practise from the surface.
   - What it did: "My ear" was wholly below the cage's edge, and swiping scrolled nothing. At 667 by 331,
     which allows for a browser's bar, "Practise" and its choice of level were gone too. At 568 by 320, a
     practice's standings had neither "Practise again" nor "Leave", so there was no way on but to turn
     the phone or reload. 844 by 390, the size that's tested, has all of its buttons.
2. **On a touch screen, the logbook cuts every depth short.**
   - Input: finish a ride on a touch screen of 375 by 667, 667 by 375, 844 by 390 or 1024 by 768.
   - Right answer: the depths read "900 m" to "100 m", as they do with a mouse at 1280 by 800.
   - What it did: they read "90…", "80…" and so on to "10…". A phone's own font may differ from this one.

### For the owner to decide

1. **A moment without the network takes away the sound for the whole visit.** The page doesn't fetch its
   synthesizer until the first press. I let it load, dropped the connection, pressed "Start the ride",
   and put the connection back two seconds later. It said "No sound here. Try the picture.", and was
   still silent a round and 45 seconds later, without having tried again. A reload and "Carry on"
   brought the sound back, but nothing suggests that. When that fetch just took three seconds, the first
   sweep was silent until Gold.
2. **A short upright phone has to scroll for every move.** At 375 by 553, which allows for a browser's
   bars on the tested 375 by 667, a ride is 58 pixels too tall, and a practice 79. Challenge, Claim and
   Answer are then below the screen. At 320 by 568 it's 67 and 88. 360 by 640 fits.
3. **A flame's flicker gives away some of its masking.** README.md sets the flicker aside. I read the
   flames for 15 seconds a deal, and counted a flame higher the more it flickered. On level 9 that made
   2.5 misses a deal, against 3.0 for the sharp crew's Mags and 4.1 by height alone, over 100 deals that
   I hadn't fitted it to. On levels 1 and 5 it only matched her. That was by script, and an eye may not
   manage it.
4. **A damaged record starts again without a word.** I cut short a record of 57 rides, and finished a
   ride. It showed "Rides 1", with no notice before or after. Damaged tallies and a damaged ride each
   get one, and README.md doesn't say what happens to the record.
5. **Letter keys go by the letter, and not by the key.** On a Russian layout, the S key didn't sweep.
