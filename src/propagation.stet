// The radio formulas. This is the only module that works in floating point.

// The free-space loss in dB, from ITU-R P.525.
pub fn free_space_loss(gigahertz: F64, kilometers: F64) -> F64 {
  92.4478 + 20 * (gigahertz * kilometers).log10()
}
