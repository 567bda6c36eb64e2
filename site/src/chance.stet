// The random numbers that dealing a herd needs, beyond the whole ones that an Rng gives.
import random { Rng }
import ./point { Point, point, turned }

pub fn random_float(edit rng: Rng, low: F64, high: F64) -> F64 { low + (high - low) * rng.float() }

// It may point in any direction.
pub fn random_offset(edit rng: Rng, shortest: F64, longest: F64) -> Point {
  length = random_float(edit rng, shortest, longest)
  turned(point(length, 0.0), random_float(edit rng, 0.0, 360.0))
}
