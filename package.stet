stet 56 sha384:658c0ceddce032c2ec93ad0d6c2df790ca35b82e3f3ce2910de0543e517042ed50e513aa28f6096ac7d51be6bb79e9c1

// The sites that the page may load from or send to. It checks each address against this as it runs (stet doc NEEDS, Pages).
limits site
  may connect to self

  // The hidden cards reach you only as sound, or as the picture of it.
  only site/src/ride, site/src/rivals may use site/src/round.Round.all_cards
  only site/src/session may use site/src/ride.Ride.hum, site/src/practice.Practice.hum
  only site/src/attention may use site/src/session.Session.hum
  only site/src/current may use site/src/attention.scene_of
  only site/src/views/flames may use site/src/current.scene

  // A ride's JSON has the hidden cards in it.
  only site/src/bookmark may use json.encode

  // What a rival senses reaches you only as the moves and the guesses that they make.
  only site/src/rivals may use site/src/senses.sense
  only site/src/game may use site/src/rivals.next_move
  only site/src/practice may use site/src/rivals.guess

  // Only these can play a deal on, so nothing else can try a challenge or an answer on a copy of it.
  only site/src/ride may use site/src/round.Round.play
  only site/src/game may use site/src/ride.Ride.play
  only site/src/training may use site/src/practice.Practice.answer

  // Whether there's a ride or a practice in front of you is decided in one place.
  only site/src/current may use site/src/training.practice

  // Nothing but a ride goes in your record of rides.
  only site/src/game may use site/src/record.add

  // Nothing but the ride that's under way can replace the one that's kept.
  only site/src/game may use site/src/kept.keep, site/src/kept.take_up

ui site/
