// Random samples that a seed repeats.
import random

const modulus = 2_147_483_647

// White noise with a standard deviation of 1. A drill needs up to 150,000 samples, so they come
// from Park and Miller's generator, whose arithmetic fits in a JavaScript number.
pub fn white(count: Size, seed: Int, stream: Int) -> List<F64> {
  var seeds = random.stream(seed, stream)
  var state = 1 + seeds.below(modulus - 1)
  var samples = List<F64>()
  for _ in 0..count {
    state = state * 48_271 % modulus
    samples.push((F64(state) / F64(modulus) - 0.5) * F64(12).sqrt())
  }

  samples
}
