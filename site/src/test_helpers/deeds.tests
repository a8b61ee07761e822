// What a player might do next, for the tests that draw a run of deeds at random. A deed does
// nothing when it doesn't apply, so they can come in any order.
import test_tabs { BrowserTab, wait }
import ../cards { Pitch }

pub type Tenths = Int where 1 <= it <= 70

pub type Deed =
  | nothing
  | pause(Tenths)
  | up
  | left
  | right
  | enter
  | claim_pick
  | raise
  | overreach
  | challenge
  | answer
  | next
  | hush
  | sweep
  | compare
  | lean(Pitch)
  | replay
  | gear
  | read_rules

pub fn perform(tab: BrowserTab, deed: Deed) {
  match deed {
    :nothing => {}
    :pause(tenths) => wait(100ms * tenths)
    :up => tab.press("up")
    :left => tab.press("left")
    :right => tab.press("right")
    :enter => tab.press("enter")
    :claim_pick => tab.press("r")
    :raise => for key in ["up", "r"] { tab.press(key) }
    :overreach => if tab.is_enabled("8 Silver") {
      tab.click("8 Silver")
      tab.press("r")
    }
    :challenge => tab.press("x")
    :answer => tab.press("a")
    :next => tab.press("n")
    :hush => tab.press("h")
    :sweep => tab.press("s")
    :compare => tab.press("c")
    :lean(pitch) => tab.press("{Int(pitch) + 1}")
    :replay => tab.press("l")
    :gear => tab.press("g")
    :read_rules => {
      tab.click("How to play")
      wait(2s)
      tab.click("Close")
    }
  }
}

// A test draws more steps than it needs, and takes up to `most` of those that bear on its rule. A
// `where` on the deed would say that too, but the runs that it generates are far shorter.
pub fn select_steps<T: Copy>(drawn: [T], most: Size, suits: fn(T) -> Bool) -> List<T> {
  var steps = drawn.filter(suits)
  steps.truncate(most)
  steps
}
