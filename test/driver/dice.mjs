// Gives a function that rolls from 0 to one less than `sides`, the same way for the same seed.
export function dice(seed) {
  return sides => (seed = seed * 48271 % 2147483647) % sides
}
