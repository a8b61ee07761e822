// All that it takes to carry on a ride, and the text that it's kept as.
import crc
import json { Json }
import time
import ./ride { Ride }
import ./rivals { Crew }

// `hushed_for` is how much of a hush has gone by, and `sung_count` how many cards have been sung.
pub data Bookmark { ride: Ride, crew: Crew, hushed_for: time.Milliseconds, sung_count: Size }
  where ride.stage != :over and hushed_for >= 0s and sung_count <= ride.round.song().size

// A ride that has ended leaves no bookmark. `sitting` goes up whenever a ride is started or carried
// on, so that the tab which had it before can tell.
pub data Kept { sitting: Size, bookmark: Bookmark? }
Kept is Json { is_saved = true }

// A checksum comes first, since one wrong card or digit could still make a ride, but not yours.
pub fn write(kept: Kept) -> Text {
  // Every card, claim, penny and share of the masking comes back exactly as it was.
  claim identical(read(result), some(kept))

  body = json.encode(kept)
  "{crc.crc32(0, body)} {body}"
}

// Returns none if the text is damaged.
pub fn read(text: Str) -> Kept? {
  (checksum, some(body)) = text.cut(' ') else return none
  if checksum != "{crc.crc32(0, body)}" { return none }
  json.try_decode<Kept>(body)
}
