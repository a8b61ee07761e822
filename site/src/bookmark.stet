// All that it takes to carry on a ride, and the text that it's kept as.
import crc
import json { Json }
import time
import ./ride { Ride }
import ./rivals { Crew }

// `hushed_for` is how much of a hush has gone by, and `sung_count` how many cards have been sung.
pub data Bookmark { ride: Ride, crew: Crew, hushed_for: time.Milliseconds, sung_count: Size }
  where ride.stage != :over and hushed_for >= 0s and sung_count <= ride.round.song().size

// One tab's spell with a ride. Its `number` goes up whenever a ride is started or carried on, so
// that the tab which had it before can tell. A ride that has ended leaves no bookmark.
pub data Sitting { number: Size, bookmark: Bookmark? }

Sitting is Json {
  is_saved = true
  number as "sitting"
}

// A checksum comes first, since one wrong card or digit could still make a ride, but not yours.
pub fn write(sitting: Sitting) -> Text {
  // Every card, claim, penny and share of the masking comes back exactly as it was.
  claim identical(read(result), some(sitting))

  body = json.encode(sitting)
  "{crc.crc32(0, body)} {body}"
}

// Returns none if the text is damaged.
pub fn read(text: Str) -> Sitting? {
  (checksum, some(body)) = text.cut(' ') else return none
  if checksum != "{crc.crc32(0, body)}" { return none }
  json.try_decode<Sitting>(body)
}
