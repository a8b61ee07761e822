// How you've done on the rides that you've finished in this browser.
import json { Json }
import storage
import ./ride { Ride }

pub data Record { rides: Size = 0, wins: Size = 0, best_purse: Size = 0 }
Record is Json

live saved = storage.slot("record", Record {})

pub live so_far = @saved.value

// A shared first place counts as a win.
pub fn add(ride: Ride) {
  (has_won, purse) = (ride.place(:you) == 1, ride.purse(:you))
  @saved.change(it => {
    it.rides += 1
    if has_won { it.wins += 1 }
    it.best_purse = max(it.best_purse, purse)
  })
}
