// What happens to a deal, whether it's a round of a ride or part of a practice.

// A deal is `open` while it's hummed, which a hush may interrupt. It goes on to `singing` at a
// challenge or an answer, and is `settled` once it has been paid for or scored. After the last
// deal, the whole ride or practice is `over`.
pub type Stage = open | hushed | singing | settled | over

pub fn Stage.is_humming(self) -> Bool { self is :open | :hushed }
