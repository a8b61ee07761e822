// What the numbers on the board are for, and so what pressing one or an arrow key does.
import ./bids { Bid, bid_of, lowest_raise, step }
import ./cards { Pitch, Voices }
import ./current
import ./ear
import ./game
import ./training

// In `tuning`, a number sounds that many clean voices. In `counting`, the numbers only count the
// cards that have been sung, and can't be pressed.
pub type Purpose = tuning | claiming | guessing | counting

pub live purpose: Purpose = if not current.has_started or current.is_replaying {
  :tuning
} else if not current.is_humming {
  :counting
} else if current.session is :ride(_) {
  :claiming
} else {
  :guessing
}

pub live to_compare: Bid? = match @purpose {
  :claiming => game.to_compare
  :guessing => training.to_compare
  :tuning | :counting => none
}

// The Tab key stops at just one rung, and the arrow keys go on from there.
pub data State { is_enabled: Bool = false, is_pressed: Bool = false, is_tab_stop: Bool = false }

live tuning_stop = ear.tuned else lowest_raise(none)
live claiming_stop = game.choice else lowest_raise(game.last_bid)

pub fn id_of(pitch: Pitch, count: Voices) -> HtmlName { "rung-{pitch.name}-{count}" }

pub fn state_of(pitch: Pitch, count: Voices) -> State {
  match (@purpose, bid_of(pitch, count)) {
    (:tuning, some(bid)) => tuning_state(bid)
    (:claiming, some(bid)) => claiming_state(bid)
    (:guessing, _) => guessing_state(pitch, count)
    else => State {}
  }
}

fn tuning_state(bid: Bid) -> State {
  State {
    is_enabled: true,
    is_pressed: ear.attention == :imagining(bid),
    is_tab_stop: bid == @tuning_stop,
  }
}

fn claiming_state(bid: Bid) -> State {
  State {
    is_enabled: game.is_open(bid),
    is_pressed: game.choice == bid,
    is_tab_stop: bid == @claiming_stop,
  }
}

fn guessing_state(pitch: Pitch, count: Voices) -> State {
  is_guess = training.guess_on(pitch) == count
  State {
    is_enabled: training.can_guess(pitch, count),
    is_pressed: is_guess,
    is_tab_stop: is_guess and pitch == training.cursor,
  }
}

pub fn press(pitch: Pitch, count: Voices) {
  match (@purpose, bid_of(pitch, count)) {
    (:tuning, some(bid)) => ear.imagine(bid)
    (:claiming, some(bid)) => game.press(bid)
    (:guessing, _) => training.guess(pitch, count)
    else => {}
  }
}

// The focus goes along too, so that a screen reader says which number it is.
pub fn move_by(across: Int, up: Int) {
  match @purpose {
    :tuning => {
      bid = step(ear.tuned, across, up, none) else return
      if bid != ear.tuned { ear.imagine(bid) }
      Window.focus(id_of(bid.pitch, bid.count))
    }
    :claiming => {
      bid = step(game.choice, across, up, game.last_bid) else return
      if bid == game.choice { return }
      game.press(bid)
      Window.focus(id_of(bid.pitch, bid.count))
    }
    :guessing => {
      training.move_cursor(across, up)
      count = training.guess_on(training.cursor) else return
      Window.focus(id_of(training.cursor, count))
    }
    :counting => {}
  }
}

pub fn compare() {
  if @to_compare is some(bid) { ear.compare(bid) }
}
