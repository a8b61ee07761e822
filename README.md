# Cards in the Dark

This is a bluffing game that you play by ear, in a web page. You and three other miners ride up a shaft
in an unlit cage, and everyone hums their hidden cards at once. The more cards there are of a pitch, the
stronger it sounds, but the winding gear masks some of it. You have to judge each claim from that one
sound. There's also a practice for training your ear, and a picture for when you can't listen.

The page synthesizes all of its own sound, and has no server. It's written in Stet, whose pages are
experimental, and it has only been tried in Chromium.

- [Run it](#run-it), and [play a first round](#play-a-first-round)
- [The rules](#the-rules)
- [What is proved, and what is only tested](#what-is-proved-and-what-is-only-tested)
- [The code](#the-code)

## Run it

You need `stet`, and Node 22.15 or later. Run this in the project's folder, and then open
http://127.0.0.1:8080.

    stet run --watch

To put it on a host, run `stet release`, which writes the site to site/dist. Browsers only allow its
sound on https or on localhost.

## Play a first round

1. Put on headphones, or turn on **Picture**. Press a few numbers on the board, to hear what that many
   voices sound like.
2. Press **Start the ride**. You hold two cards, and the hum has one voice for each of the eight cards in
   the cage. The game leans toward each pitch in turn, so that you can compare them.
3. You open. To see a showdown at once, press **8** on Gold's ladder, and then **Claim 8 Gold**.
4. Bryn challenges that, and the hands are sung one by one. Unless all eight cards really are Gold, your
   claim falls, and the page says "You pay Bryn 3 pence."
5. Press **Ride on**. This time, claim only as many as you hear. When the turn comes back to you, raise
   the claim, or press **Challenge** if it sounds too high.

"How to play", at the top of the page, has the rules in brief and lists the keys.

## The rules

SPEC.md is the owner's brief. These are the rules in full, including all that the brief left open.

### A ride

- The pack has eight cards each of Coal, Iron, Copper, Silver and Gold, from low to high.
- On your turn, **claim** that the four hands hold at least so many of a pitch, or **challenge** the last
  claim. A claim has to have more cards than the last, or as many of a higher pitch.
- At a challenge, the hands are sung one by one and counted exactly. Whoever was wrong pays the other the
  stake, and opens the next round. A miner who can't cover the stake pays what they have, and plays on.
- A ride has nine levels, with a round at each. Hands grow from two cards to five, stakes grow from 3
  pence to 6, and the gear gets louder.
- Everyone starts with 20 pence, and the fullest purse at the surface wins. Equal purses share a place.
  The ride then goes in your record.

### The rivals

- A rival knows only their own hand, and what they make of the hum through the gear.
- The crew that you choose sets how well they hear. A ride or a practice keeps the crew that it started
  with, so a choice in another tab applies to the next one.
- They shuffle round at each level.
- They wait while you sweep, compare, hush or read "How to play". A hush and the singing go on while you
  read it.

### Listening

- **Lean** toward a pitch by pressing its name, or **sweep** through all five.
- **Compare** goes back and forth between an exact claim, as you imagine it, and the real hum.
- **Hush** takes your own cards out of the hum for six seconds in sight. You know those already, and
  fewer voices are left to misjudge. Claiming or challenging ends it at once.
- Only you can hush. It costs a penny, which goes to whoever wins that round's showdown, even you.
- **Listen again** turns a deal's whole hum back on, for free, once its verdict or its result is in.
  Going on ends it. There's no Compare then, since any number sounds that many clean voices.
- **Stop the gear** takes away the masking and the grinding. It only works while you listen again, when
  every card is face up, and the gear runs again each time that you start.

### The picture

- **Picture** shows a flame for each pitch, which is fooled by the gear just as you are. It's about as
  sure as the sharpest rival, whichever crew you choose.
- A flame flickers in proportion to its height, in the same way in every deal of a level. With no gear,
  it stands still.
- In a hush the flames stay lit, and are about as sure as that rival's ear would be on the hushed hum.
  How far they sink doesn't see through the gear, and hushing again shows nothing new.

### Practice

- A **practice** is five deals on any level, with no claims or pennies and a free hush. Start it from the
  first screen or the surface. Leaving goes back to that screen, and a reload to the first screen.
- The level that you choose for practice stays chosen until a reload.
- You guess how many there are of each pitch, from the number that you hold up to 8. Your answer is
  final, and is scored once, against the cards that were hummed.
- Each rival guesses the count that they think likeliest, or the lower of two that tie.
- A miner's misses are how far out their five guesses are, added up. The fewest in all five deals wins,
  and equal totals share a place.
- **My ear** tallies your guesses on each pitch as exact, too high or too low, as soon as you answer.
  Every tab adds to the tallies, and you can clear them.
- A deal goes under "With the picture" if that was on at any time between the deal and your answer, and
  otherwise under "By ear". The picture is one setting for all tabs, so turning it on in any tab counts.
- Neither practising nor listening again changes a ride's course, its pennies or your record of rides.

### The sound

- With no gear, equal counts have the same A-weighted strength, overtones included, to within a tenth.
- A new hum cuts short any chime that's still ringing.
- Where the browser allows no sound, the page says so, and can be played by its picture.
- The synthesizer is fetched at your first press. If that fails, the page says that it has no sound, and
  tries again at each press. The notice goes when the sound comes. A fetch that's only slow is waited
  for, so the first sweep may be partly silent.
- The game goes on if the sound is late or is lost in sight, as in a phone call. What's missed isn't
  played later.

### A hidden tab

- While the tab is hidden, the sound is off, no rival moves, no card is sung, no verdict is given and a
  hush's time doesn't run. Each goes on from where it was when you come back.
- A sweep, a comparison or a sound that had already begun simply runs out, and isn't replayed.

### Carrying on

- An unfinished ride is kept in the browser, even once that's closed, until it reaches the surface. Your
  settings, your record and your tallies are kept too, each by itself. A practice isn't kept.
- Whenever a ride is kept, the first screen offers **Carry on**, with its level and your purse, and that
  button has the focus. Until you press it, the ride waits and isn't heard, and you can practise.
- The ride that you carry on is the one that you left, with the same hands, hum, masking, claims, turn,
  purses, logbook and crew. A hush has the time that it had left, and a showdown goes on from the card
  that it had reached. No sweep starts, and a rival who was thinking starts to think again.
- Only one ride is kept, so starting another asks first. So does "Ride again", if another tab's ride is
  kept. Declining changes nothing, and a ride that's given up isn't counted in your record.
- A ride is played in one tab at a time. If another tab carries it on or gives it up, this one goes back
  to the first screen and says why.

### Damage, crashes and the limits of storage

If something that's kept is damaged, nothing else is lost.

- A damaged ride isn't offered. The first screen says so, until you start another.
- Damaged tallies start again from nothing, and "My ear" says so.
- A damaged record starts again too, and damaged settings go back to their defaults, without a notice.

If the browser's storage is refused or full, the game plays on.

- Where nothing can be kept, a reload ends the ride.
- If one move can't be kept, no earlier state of the ride is offered in its place. The next change that
  can be kept brings back the whole ride. Until then a reload loses it, and there's no notice.
- A notice may say that your changes couldn't be saved, when you change a setting or reach the surface.
  On a phone it can cover the buttons until you dismiss it.

A browser that crashes or is killed keeps the ride, but can lose a little.

- It can lose the last minute's changes to the settings, the record and the tallies. So if it's killed
  just after the surface, that ride may be neither kept nor recorded.
- Afterward, the first screen may show an older state of the ride, or none, for about a tenth of a second
  or less. A press in that time loses nothing, but the page may say that another tab took the ride.
- A hush's time is noted when its tab is hidden, reloaded or closed. If the browser crashes first, or
  another window takes the ride, the hush goes on from the last note, so it may last longer.

Two limits come from how browsers store things.

- There's no lock on the storage. If two tabs save an answer within a few milliseconds of each other,
  the tallies can lose one of the two.
- The kept ride is plain text, so the browser's developer tools can show the rivals' cards.

### Screens

- A ride and a practice are played without a scroll on any screen of at least **320 by 553**, or **568 by
  320** on its side. On a short or narrow phone, the level's name takes the place of the title.
- The standings may need a scroll below 375 by 667 or 844 by 390. The first screen may scroll at any
  size, so on a small one, such as 667 by 375, "Carry on" can be out of sight.
- At any size, every control is in view or can be scrolled to. The cage scrolls if it has too little room.
- A low cage leaves out the rivals above the standings, and their portraits above a deal's result. In a
  narrow one, "Carry on" takes the place of the first screen's introduction.
- The logbook and the tallies show every entry in full. They may scroll at any size, but only down.
- On a screen that's narrower than 300 pixels, anything may scroll sideways.

### The keyboard

- A letter key goes by its letter, and not by its place on the keyboard. So those keys do nothing on a
  layout with another alphabet, such as Russian.
- When the control that has the focus goes or is disabled, the focus moves to the board on your turn,
  and otherwise to Sweep, Skip the singing or Listen again.
- The focus never moves by itself to the button for a claim, a challenge, an answer or a hush. Holding
  Enter presses only once.

## What is proved, and what is only tested

A proof holds for any cards, while a test only tries some. The proofs are about the game's own sums and
choices. What you see and hear, when it happens, and what the browser really stores are only tested. So
is chance: that the shuffle is fair, and that the deals and their masking vary.

The proofs don't rule out an error that stops a move partway. Those about the page's moves, tallies and
kept ride also trust Stet's experimental model of a page.

Nobody has yet listened to the game. The balance of its sounds was set by calculation and measurement
alone, and how a person's ear compares with the rivals' isn't known.

### The cards and the claims

These are proved:

- Every hand has its level's size, and there are never more than eight cards of a pitch.
- A move is accepted if and only if it's that miner's turn in an open round, and it beats the last claim
  or challenges one. A refused move changes nothing, and no move changes a card.
- A challenge counts all four hands, and the claimant loses if and only if the count is below their claim.
- The order of singing has every card once, and never mixes two hands.
- Your hand has just your cards, and there's nothing to sing until a challenge or an answer.

These are only tested:

- The board offers the right claims, and the page shows the right count and verdict.
- The cards are sung in that order, each on its own pitch and from its singer's side, with a pause
  between hands. Notes that were missed in an interruption aren't played late.
- With the picture off, the whole page is the same on seven deals that look alike to you, in a ride and
  in a practice, until the first card is sung.

By the limits in package.stet, the compiler stops the code that draws the page from asking for the hidden
cards, the hum or what the rivals hear. Only the picture is given the hum. It's only tested that they
don't reach the screen by another way, such as through the kept ride.

### The pennies and the nine rounds

These are proved:

- The purses and the pot always come to 80, and nobody is in debt. Each miner's gains in the rounds
  account for their purse.
- The loser pays the stake or all that they have, and the other two miners' purses don't change.
- A hush takes exactly one penny from you. It's refused only if you have none, are hushed already, or the
  bidding is over.
- You open the first round, and everyone has 20 pence. Riding on from a settled round goes up exactly one
  level, with a new deal and a new masking, and the loser opens.
- You reach the surface after the ninth round, and never sooner. Hands, stakes and the gear's noise never
  fall on the way.
- A fuller purse has a better place, and equal purses share one.

These are only tested:

- A hush starts only when you ask, and ends after six seconds in sight or at your claim. Its bar shows
  the time that's left.
- The page shows the right standings, logbook and record.

### The hum

These are proved:

- In a ride or a practice, the hum has one voice for each card, less just your own while you hush. It has
  none at a showdown, unless you ask to listen again.
- No pitch is singled out unless you lean toward it, and the claim that Compare plays doesn't depend on
  the cards.
- The synthesizer switches on exactly the voices that it's given.
- Until a deal's verdict or result is in, its hum has that deal's masking, whatever you press. Listening
  again has exactly the same cards, under the same masking or none.

These are only tested:

- The page sends that hum, however your listening and the rivals' turns overlap.
- Every count from none to eight can be read back from the samples, also when the sound comes late. No
  knock, chime or sung card adds to a count.
- With no gear, and through an A filter, each count is equally strong on all five pitches, within a
  tenth, and stronger than any lower count.
- The loudest hums don't clip under the cues, since their highest peaks are eased.
- A settled deal shows every card, and going on or leaving ends the listening.

### The rivals' play

These are proved:

- Apart from chance, a rival's move depends only on the last claim, their hand and what they make of the
  hum. It doesn't matter who holds the other cards.
- That move is always legal, and the page never makes any other move for a rival.
- In a practice, a rival guesses the count that they think likeliest, or the lower of two that tie, and
  never fewer than they hold. That's the same whatever you guess, whether or not you hush, and whoever
  holds the other cards.

These are only tested:

- What they make of the hum is noisy. It's often wrong but unbiased, the gear fools it, and each rival's
  mistakes are their own.
- Their odds come true about as often as they say, and how likely they think each count is agrees with
  their odds on claims.
- What they hear and the crew that you chose change what they do. A sharper crew misses less, but still
  misses.
- Changing, clearing or damaging the saved settings during a ride changes none of their moves.
- The page takes a rival's first answer, whatever the cards are.

### The flames

It's proved that how the flames move depends only on their steady heights, now and earlier, the level's
noise and the time.

These are only tested, and the comparisons with a rival are made at the bottom, middle and top of the shaft:

- The picture's average error is within a fifth of the sharpest rival's, on the whole hum, while you lean
  and while you hush.
- So are your misses after watching for 15 seconds, and how far a flame rises and falls doesn't lessen them.
- Leaning shows nothing new, and nor do the flames as they light or change.
- Counting by how far a flame sinks in a hush is wrong at least four fifths as often as that rival is in
  the whole hum. Each of 35 ways to weigh the flames before and during a hush does about as well as that
  ear would in it, or worse.
- Apart from its flicker, the same voices make the same flame all through a round.
- With the gear stopped, the flames stand at the true counts.

### Practices and the tallies

These are proved:

- Each deal has its level's hands and gear, with new cards and a new masking. The standings only come
  after the fifth.
- Your guesses start at what you hold. Until you answer, you can change each to any count from that up to 8.
- A deal accepts just one answer, and its score has your guesses and the exact counts. Only a perfect
  answer has no misses.
- The singing has every card once, hand by hand.
- A lower total of misses has a better place, and equal totals share one.
- The page gives the tallies nothing but an accepted answer's score. For each pitch, a score adds one to
  exact, too high or too low, whichever is right, in just one tally.
- "Clear the tallies" does nothing until you've confirmed.

These are only tested:

- A wrong answer has the right number of misses, and each miner's misses add up over the five deals.
- The page shows your guesses, their sum and the standings. A hush is free, and lasts six seconds in sight.
- The page adds each score once, at once and to the right tally, and two tabs both add. Clearing or
  damage loses nothing else.
- A whole ride is shown, hummed and cued the same if you listen again after every verdict. A practice
  leaves the surface, the record and the next ride's start as they were. Besides those tests, the compiler
  lets only game.stet change the ride or add to your record.

### The kept ride

These are proved:

- A ride that's saved as text reads back exactly, with its crew and its place in a hush or a showdown.
- If the page finds a ride waiting, a new one only starts once you've confirmed.
- The page checks whether another tab has taken the ride before it adds to your record.
- Saving a ride never writes over your settings, record or tallies.

The rules on the pack, rising claims, the showdown's count and the pennies are checked every time that a
ride is read, and one that breaks them is refused.

These are only tested:

- The page saves every change, finds the latest one and puts you back there. Neither a frozen tab nor
  full storage brings back an earlier state.
- What you carry on looks and sounds the same, after a reload, a closed tab or a killed browser. It waits
  in silence, and declining and practising leave it alone.
- The check for another tab is right. A finished ride is recorded just once and is no longer kept, and
  one that's given up isn't recorded.
- A saved ride is found to be damaged if it's cut off anywhere, or has one byte lost or changed. The first
  screen then says so, and the settings, the record and the tallies are as before.
- The game plays where nothing can be kept.

### The screen, the focus and a hidden tab

Nothing is proved about these. They're only tested:

- On 21 screens, at sizes from 240 by 200 up, every control can be reached, and no words overlap or are
  cut off. A phone's own fonts may differ from those that were tried.
- The bottom and top levels of a ride and of a practice need no scroll from 320 by 553 or 568 by 320 up.
  "Carry on" is in view at 375 by 667 and 844 by 390.
- A control has the focus after each of many random keys and waits.
- Whenever you leave, and for however long, all that's shown, hummed and cued is as if you had stayed, so
  long as no sweep or comparison is under way. A practice's hush and singing wait too.

## The code

Run these before you commit. The tests need Chromium, and take about a quarter of an hour.

    stet prove --thorough
    stet test --thorough --scripts

The rules are plain functions, so you can try one by itself. The code calls a claim a bid, since Stet has
its own use for that word. This lists the least raise on each pitch after a claim of 3 Copper.

    stet eval site/src/bids.stet 'Pitch.all.filter_map(pitch => least_raise(pitch, Bid { count: 3, pitch: :copper })?.label())'

Its answer is `["4 Coal", "4 Iron", "4 Copper", "3 Silver", "3 Gold"]`.

| In site/src | What it has |
|-|-|
| cards, bids, miners, levels, stages, round, ride | The rules of a ride, and their claims |
| practice, scores | The rules of a practice |
| session | A ride or a practice, as the page sees it |
| gear, senses, rivals | The masking, what a rival makes of the hum, and how they play and guess |
| audio/, attention, picture | The synthesizer, what it's asked to play, and the picture's flames |
| game, training | The ride and the practice that are under way |
| current | The deal that's in front of you, which is from one of those two |
| rungs, keys, focus | What the board's numbers do, the keyboard, and where the focus goes |
| sight, dice, ear, help | The clock, chance, your attention, and whether "How to play" is open |
| settings, record, tallies, kept | What's kept in the browser |
| bookmark | The text that a ride is kept as |
| speaker, web_audio | The port that all sound goes through, and the browser's side of it |
| app, views/, narration | What's drawn and said |
| test_helpers/ | What the page tests share, with no tests of its own |

Each view's styles are beside it, and the page's own are in site/style.css. site/layouts.css names every
size at which the layout changes, and says why it lies there. It uses the Tailwind that comes with Stet
for those names, and the page has none of Tailwind's classes.

A flame's steady height is worked out as a rival's hearing is: the voices go through the same masking, at
one moment of the wheel, and get the mistakes of a good ear. Part of each mistake is different for each
number of voices, so it doesn't cancel when a hushed flame is compared with a whole one. It isn't
measured from the samples, whose rise and fall would give away the masking.

### The tests

Page tests play whole rides and practices, and read back what's shown and what's sent to a fake speaker.
Eight scripts in test/ play the built page in Chromium, with loaded dice and a clock that they step by hand.

- real-sound.mjs records the real output of four rides at once. It reads every count back exactly on the
  first, fifth and ninth levels and during a hush, and checks the ninth showdown note by note. It also
  reads back a practice, as it's guessed, as it's heard again and with the gear stopped.
- hidden-cards.mjs compares the whole document across the deals that look alike.
- no-sound.mjs takes the sound away in three ways. It checks the notice and the picture, and that the
  notice doesn't make a phone scroll.
- held-up-sound.mjs interrupts or delays the sound, and checks what's heard when it comes back.
- lost-connection.mjs drops or stalls the network under up to three presses, and checks that the next
  press brings one hum and clears the notice. It reads a hum that came late back exactly.
- kept-ride.mjs kills the browser on the ninth level and carries on, and plays with storage refused.
- every-screen.mjs inspects 21 screens at some twenty sizes each, by touch and with a mouse.
- styles.mjs checks which cards are dimmed, and which layout seven sizes of screen get.

What they share is in test/helpers, where chromium.mjs is the place to start. Their seeds are worked out
in site/src/loaded_dice.tests, which fails with the new values if the deal or the rivals change.

### Stet's parts

The page uses Stet's look, icons, dialog, shortcuts and data table. It leaves widgets/list_keys, which
moves along one list, since the board is a grid whose arrows have to climb over passed claims. It leaves
widgets/toasts too, since each event has a lasting place in the cage's narration. The ride isn't in a
`storage.slot`, as the rest is, since a tab has to see whether it still has the ride before each write.
