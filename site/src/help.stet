// Whether "How to play" is open. The rivals wait while it is, but a hush and the singing go on.

pub var is_open = false

pub fn open() { @is_open = true }

pub fn close() { @is_open = false }
