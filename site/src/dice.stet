// The chance in a deal, its masking and a rival's move all comes from here.
import random

pub fn new_rng() -> random.Rng { random.new(Random.bytes(8).load_le64(0)) }
