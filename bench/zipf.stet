// How the made-up literatures give some terms far more papers than others.
import random

// Draws n from 0..count with a chance of about 1 / (n + 1).
pub fn zipf(edit rng: random.Rng, count: Size) -> Int {
  F64(count + 1).pow(rng.float()).to_int_clamped(1, count) - 1
}
