// The random draws behind looks, names, marriages and errands. Links rely on these, so they use
// only the draws that Stet keeps the same between releases.
import random { Rng }

pub fn happens(chance: F64, edit rng: Rng) -> Bool { rng.float() < chance }
pub fn pick<T: Copy>(choices: [T], edit rng: Rng) -> T { choices[rng.below(choices.size)] }
