// Small things that several test files use.
import random

// A line that disables its node.
pub const off = "  status = \"disabled\"\n"

// A seed for hashing. Its bits are well mixed, as a real one's are, so paths seldom collide.
pub const hash_seed: u64 = 0x1234_5678_9abc_def1

pub fn pick(edit rng: random.Rng, choices: [Text]) -> Text { choices[rng.below(choices.size)] }
