# Cards in the Dark

A bluffing game that's played by ear. You and three other miners ride up a shaft in an unlit cage,
and everyone hums their hidden cards at once. The more cards there are of a pitch, the stronger it
sounds, but the winding gear masks some of it. The page synthesizes all of its own sound.

It's written in Stet, whose pages are experimental. It has only been tried in Chromium.

    stet run --watch    # serves it at http://127.0.0.1:8080, and needs Node 22.15 or later
    stet prove          # proves the rules
    stet test --scripts # runs the tests, some of them in Chromium
    stet release        # writes the site to site/dist

Browsers only give a page an audio thread on https or on localhost. Anywhere else the page says that
it has no sound, and can be played by its picture.

## How to play

The pack has eight cards each of Coal, Iron, Copper, Silver and Gold, from low to high. On your
turn, **claim** that the four hands hold at least so many of a pitch, or **challenge** the last
claim. A claim has to have more cards than the last, or as many of a higher pitch. At a challenge the
hands are sung one by one, and whoever was wrong pays the other the stake and opens the next round.
Everyone starts with 20 pence, and the fullest purse after nine rounds wins.

- **Lean** toward a pitch by pressing its name, or **sweep** through all five.
- **Compare** goes back and forth between an exact claim, as you imagine it, and the real hum.
- **Hush** costs a penny, and takes your own cards out of the hum for six seconds in sight. You know
  those already, and fewer voices are left to misjudge. Claiming or challenging ends it at once.
- **Picture** shows a flame for each pitch. It's fooled by the gear, just as you are.

The first screen lets you hear what each count sounds like, and "How to play" lists the keys. A letter
key goes by its letter, and not by its place on the keyboard.

### Carrying on

An unfinished ride is kept in the browser, even once that's closed. Whenever there's one, the first
screen offers **Carry on**, with its level and your purse, and that button has the focus. On a small
screen it may need a scroll. Until you press it, the ride waits and isn't heard, and you can practise. A
practice isn't kept.

- The ride that you carry on is the one that you left, with the same hands, hum, masking, claims,
  turn, purses, logbook and crew. At the surface it goes in your record, and is no longer kept.
- Only one ride is kept. Starting another asks first, and declining changes nothing. A ride that's
  given up isn't counted in your record.
- If the kept ride is damaged, the first screen says so and doesn't offer it. Nothing else is lost.
- If the browser can't keep anything, the game plays on, and a reload ends the ride. A notice that you
  can dismiss may say that your changes couldn't be saved.

### Training your ear

- **Practice** is five deals on any level, from the first screen or the surface, with no claims or
  pennies and a free hush. You guess how many there are of each pitch, from the number that you hold
  up to 8, and your answer is final. Each rival guesses the count that they think likeliest, or the
  lower of two that tie. A miner's misses are how far out their five guesses are, added up, and the
  fewest in all five deals wins. Equal totals share a place.
- **Listen again** turns a round's whole hum back on, for free, once its verdict or its result is in.
  **Stop the gear** then takes away the masking and the grinding, and any number sounds that many
  clean voices. Going on ends it.
- **My ear** tallies your guesses on each pitch as exact, too high or too low, as soon as you answer.
  A deal goes under "With the picture" if that was on at any time between the deal and your answer,
  and otherwise under "By ear". Every tab adds to the tallies, and you can clear them.

The gear can be stopped only while every card is face up. Each answer is scored once, against the
cards that were hummed. None of this changes a ride's course, its pennies or your record of rides.

### Decisions

Where the brief was silent, these have been decided:

- Hands grow from two cards to five, stakes from 3 pence to 6, and the gear gets louder.
- Only you can hush. Its penny is a wager, and goes to whoever wins that round's showdown, even you.
- A miner who can't cover the stake pays what they have, and plays on. Equal purses share a place.
- The rivals shuffle round at each level. They wait while you sweep, compare, hush or read the rules.
- While the tab is hidden, the sound is off, no rival moves, no card is sung, no verdict is given and
  a hush's time doesn't run. Each goes on from where it was when you come back. A sweep, a comparison
  or a sound that had already begun simply runs out, and isn't replayed.
- The game goes on if the sound is lost in sight, as in a phone call. What's missed isn't played later.
- The synthesizer is fetched at your first press. If that fails, the page says that it has no sound, and
  tries again at each press. The notice goes when the sound comes. A fetch that's only slow is waited for.
- The picture matches the sharpest rival, whichever crew you choose.
- A flame flickers in proportion to its height, in the same way in every deal of a level. With no gear,
  it stands still.
- In a hush the flames stay lit, and are about as sure as the sharpest rival's ear would be on the
  hushed hum. How far they sink doesn't see through the gear, and hushing again shows nothing new.
- With no gear, equal counts have the same A-weighted strength, overtones included, to within a tenth.
  The balance was set by that calculation, and not by ear.
- A new hum cuts short any chime that's still ringing.
- A ride or a practice keeps the crew that it started with. A choice in another tab applies to the next.
- Your settings, your record, your tallies and your ride are kept in the browser, each by itself.
- A hush that you carry on has the time that it had left, and a showdown goes on from the card that it
  had reached. Carrying on doesn't start a sweep, and a rival who was thinking starts to think again.
- A ride is played in one tab at a time. If another tab carries it on or gives it up, this one goes back
  to the first screen and says why. "Ride again" also asks first, if another tab's ride is kept.
- If a move can't be kept, as when the browser's storage is full, no earlier state of the ride is
  offered in its place. The next change that can be kept brings back the whole ride. Until then a reload
  loses it, and there's no notice.
- The notice of a damaged ride stays until you start another.
- In a narrow cage, "Carry on" takes the place of the first screen's introduction.
- A hush's time is noted when its tab is hidden, reloaded or closed. If the browser crashes first, or
  another window takes the ride, the hush goes on from the last note, so it may last longer.
- A browser that's killed keeps the ride, but can lose the last minute's changes to the settings, the
  record and the tallies. So if it's killed just after the surface, that ride may be neither kept nor
  recorded. After a crash, the first screen may show an older state of the ride, or none, for an instant.
- Leaving a practice goes back to the screen that it was started from, and a reload to the first screen.
- The picture is one setting for all tabs, so turning it on in another tab counts for this tab's deal.
- The gear runs again each time that you start to listen again. There's no Compare then, since any
  number can be pressed.
- Damaged tallies start again from nothing. So does a damaged record, without a notice.
- If two tabs save an answer in the same instant, within a few milliseconds, the tallies can lose one
  of the two, since a browser has no lock on its storage.
- A ride and a practice are played without a scroll on any screen of at least **320 by 553**, or **568 by
  320** on its side. On a short or narrow phone, the level's name takes the place of the title. The
  standings may need a scroll below 375 by 667 or 844 by 390. The first screen, the logbook and the
  tallies may scroll at any size.
- At any size, every control is in view or can be scrolled to. The cage scrolls if it has too little room.
  Where it's low, it leaves out the rivals above the standings, and their portraits above a deal's result.
- The logbook and the tallies show every entry in full, and only scroll down. On a screen that's narrower
  than 300 pixels, anything may scroll sideways.
- When the control that has the focus goes or is disabled, the focus moves to the board on your turn,
  and otherwise to Sweep, Skip the singing or Listen again. It never moves by itself to a claim's,
  a challenge's, an answer's or a hush's button, and holding Enter presses only once.

## The rules that it keeps

The proofs are about the game's own sums and choices. What you see and hear, when it happens, and what
the browser really stores are only tested. So is chance: that the shuffle is fair, and that the deals
and their masking vary. The proofs don't rule out an error that stops a move partway. Those about the
page's moves, tallies and kept ride also trust Stet's experimental model of a page.

| Rule | Proved, for any cards | Only tested |
|-|-|-|
| The deal comes from the pack | Every hand has its level's size, and there are never more than eight cards of a pitch. | The shuffle. |
| The hum is exactly the cards in play | In a ride or a practice, the hum has one voice for each card, less just your own while you hush. It has none at a showdown, unless you ask to listen again. No pitch is singled out unless you lean toward it. The synthesizer switches on exactly the voices that it's given. The claim that Compare plays doesn't depend on the cards. | That the page sends that hum, however your listening and the rivals' turns overlap, that every count from none to eight can be read back from the samples, also when the sound comes late, and that no knock, chime or sung card adds to one. |
| With no gear, more voices are stronger than fewer | Nothing. | That through an A filter, each count is equally strong on all five pitches, within a tenth, and stronger than any lower count. That the loudest hums don't clip under the cues, since their highest peaks are eased. |
| Claims rise | A move is accepted if and only if it's that miner's turn in an open round, and it beats the last claim or challenges one. A refused move changes nothing, and no move changes a card. | That the board offers the right claims. |
| Challenges are settled by exact counts | The count is of all four hands, and the claimant loses if and only if it's below their claim. | That the page shows that count and that verdict. |
| A showdown sings the hands separately | The order of singing has every card once, and never mixes two hands. | That they're sung in that order, each on its own pitch and from its singer's side, with a pause between hands, and that notes missed in an interruption aren't played late. |
| Silence is paid for | A hush takes exactly one penny from you, and is refused only if you have none, are hushed already, or the bidding is over. | That it starts only when you ask, and ends after six seconds in sight or at your claim, and that its bar shows the time that's left. |
| Pennies are neither made nor lost | The purses and the pot always come to 80, and nobody is in debt. The loser pays the stake or all that they have, and the other two miners' purses don't change. Each miner's gains in the rounds account for their purse. | The logbook and your record. |
| A ride is nine rounds | You open the first, and everyone has 20 pence. Riding on from a settled round goes up exactly one level, with a new deal and a new masking, and the loser opens. You reach the surface after the ninth, and never sooner. Hands, stakes and the gear's noise never fall. A fuller purse has a better place, and equal ones share. | That the page shows those standings. |
| Rivals have only their hand and a noisy hum | Apart from chance, a rival's move depends only on the last claim, their hand and what they make of the hum. It doesn't matter who holds the other cards. The move is always legal, and the page never makes any other move for a rival. | That what they make of the hum is noisy: it's often wrong but unbiased, the gear fools it, and each rival's mistakes are their own. That their odds come true about as often as they say, and that what they hear and the crew you chose change what they do. That changing, clearing or damaging the saved settings during a ride changes none of their moves. That the page takes a rival's first answer, whatever the cards are. |
| The other hands are hidden | Your hand has just your cards, and there's nothing to sing until a challenge or an answer. | That with the picture off, the whole page is the same on seven deals that look alike to you, in a ride and in a practice, until the first card is sung. |
| The gear stops only when every card is face up | Until a deal's verdict or result is in, its hum has that deal's masking, whatever you press. Listening again has exactly the same cards, under the same masking or none. | That a settled deal shows every card, that going on or leaving ends the listening, and that with the gear stopped the flames round to the true counts. |
| A practice is five deals | Each has its level's hands and gear, with a new deal and a new masking, and the standings only come after the fifth. Your guesses start at what you hold. Until you answer, you can change each to any count from that up to 8. The singing has every card once, hand by hand. A lower total of misses has a better place, and equal totals share. | Adding up each miner's misses over the five deals. That the page shows your guesses, their sum and the standings, and that a hush is free and lasts six seconds in sight. |
| Each answer is scored once, against the cards that were hummed | A deal accepts just one answer, and its score has your guesses and the exact counts. Only a perfect answer has no misses. The page gives the tallies nothing but an accepted answer's score. A score adds one to exact, too high or too low for each pitch, whichever is right, in just one tally. "Clear the tallies" does nothing until you've confirmed. | How many misses a wrong answer has. That the page adds each score once, at once and to the right tally, that two tabs both add, and that clearing or damage loses nothing else. |
| A rival guesses from their hand and a noisy hum | They guess the count that they think likeliest, or the lower of two that tie, and never fewer than they hold. That's the same whatever you guess, whether or not you hush, and whoever holds the other cards. | How likely they think each count is, which has to agree with their odds on claims. That a sharper crew misses less, but still misses. |
| Training never changes a ride | Nothing. The compiler lets only game.stet change the ride or add to your record. | That a whole ride is shown, hummed and cued the same if you listen again after every verdict, and that a practice leaves the surface, the record and the next ride's start as they were. |
| The ride that you carry on is the one that you left | A ride that's saved as text reads back exactly, with its crew and its place in a hush or a showdown. If the page finds a ride waiting, a new one only starts once you've confirmed. | That the page saves every change, finds the latest one and puts you back there. That what you carry on looks and sounds the same, after a reload, a closed tab or a killed browser. That it waits in silence, that declining and practising leave it alone, and that neither a frozen tab nor full storage brings back an earlier state. |
| A kept ride is recorded once | Only that the page checks whether another tab has taken the ride before it adds to your record. | That this check is right. That a finished ride is added just once and is no longer kept, and that one which is given up isn't added. |
| A damaged ride loses nothing else | Saving a ride never writes over your settings, record or tallies. The rules on the pack, rising claims, the showdown's count and the pennies are checked every time that a ride is read, and one that breaks them is refused. | That a saved ride is found to be damaged if it's cut off anywhere, or has one byte lost or changed. That the first screen says so, and the settings, the record and the tallies are as before. That the game plays where nothing can be kept. |
| You can reach every control, and it fits a phone | Nothing. | That on 21 screens, at sizes from 240 by 200 up, every control can be reached and no words overlap or are cut off. That the bottom and top levels of a ride and of a practice need no scroll from 320 by 553 or 568 by 320 up. That "Carry on" is in view at 375 by 667 and 844 by 390. A phone's own fonts may differ from those that were tried. |
| It keeps the focus | Nothing. | That a control has the focus after each of many random keys and waits. |
| The game waits for a hidden tab | Nothing. | That whenever you leave, and for however long, all that's shown, hummed and cued is as if you had stayed, so long as no sweep or comparison is under way. That a practice's hush and singing wait too. |
| The picture is just as uncertain | How the flames move depends only on their steady heights, now and earlier, the level's noise and the time. | Its average error is within a fifth of the sharpest rival's, on the whole hum, while you lean and while you hush, at the bottom, middle and top of the shaft. So are your misses after watching for 15 seconds, and how far a flame rises and falls doesn't lessen them. Leaning shows nothing new, and nor do the flames as they light or change. On those three levels, counting by how far a flame sinks is wrong at least four fifths as often as that rival is in the whole hum, and 35 ways to weigh the flames before and during a hush do about as well as that ear would in it, or worse. Apart from its flicker, the same voices make the same flame all through a round. |

By the limits in package.stet, the compiler stops the code that draws the page from asking for the
hidden cards, the hum or what the rivals hear. Only the picture is given the hum. That they
don't reach the screen by another way, such as through the kept ride, is only tested. The cards are in
the browser's storage as plain text, so its developer tools can show them.

A flame's steady height is worked out as a rival's hearing is: the voices through the same masking, at
one moment of the wheel, with the mistakes of a good ear. Part of each mistake is different for each
number of voices, so it doesn't cancel when a hushed flame is compared with a whole one. It isn't
measured from the samples, whose rise and fall would give away the masking.

Page tests play whole rides and practices, and read back what's shown and what's sent to a fake speaker. Seven
scripts play the built page in Chromium, with loaded dice and a clock that they step by hand:

- test/real-sound.mjs records the real output of four rides at once. It reads every count back exactly
  on the first, fifth and ninth levels and during a hush, and checks the ninth showdown note by note.
  It also reads back a practice, as it's guessed, as it's heard again and with the gear stopped.
- test/hidden-cards.mjs compares the whole document across the deals that look alike.
- test/no-sound.mjs takes the sound away in three ways, and checks the notice and the picture, and
  that the notice doesn't make a phone scroll.
- test/held-up-sound.mjs interrupts or delays the sound, and checks what's heard when it comes back.
- test/lost-connection.mjs drops or stalls the network under up to three presses, and checks that the
  next press brings one hum and clears the notice. It reads a hum that came late back exactly.
- test/kept-ride.mjs kills the browser on the ninth level and carries on, and plays with storage refused.
- test/every-screen.mjs inspects 21 screens at some twenty sizes each, by touch and with a mouse.

Their seeds are worked out in site/src/loaded_dice.tests, which fails with the new values if the deal
or the rivals change. Nobody has yet listened to the game, so the balance of the sounds was set by
calculation and measurement alone, and how a person's ear compares with the rivals' isn't known.

## The code

| In site/src | |
|-|-|
| cards, bids, miners, levels, stages, round, ride | The rules of a ride, and their claims |
| practice, scores, session | The rules of a practice, and what it has in common with a ride |
| gear, senses, rivals | The masking, what a rival makes of the hum, and how they play and guess |
| audio/, attention, picture | The synthesizer, what it's asked to play, and the picture's flames |
| game, training, current | The ride and the practice that are under way, and the deal that's in front of you |
| sight, ear, keys, focus | The clock, your attention and the keyboard |
| settings, record, tallies, kept | What's kept in the browser |
| bookmark | The text that a ride is kept as |
| speaker, web_audio | The port that all sound goes through, and the browser's side of it |
| app, views/, narration | What's drawn and said |

It uses Stet's look, icons, dialog, shortcuts and data table. It leaves widgets/list_keys, which moves
along one list, since the board is a grid whose arrows have to climb over passed claims. It leaves
widgets/toasts too, since each event has a lasting place in the cage's narration. The ride isn't in a
`storage.slot`, as the rest is, since a tab has to see whether it still has the ride before each write.
