// The proofs take the table on trust, and the 3 nanometers follow from this.
test "the table is right to nine places, at every bearing that four joints can add up to" {
  for degrees in -720..=810 {
    expect (F64(sine(degrees)) / 1e9).is_near(F64(degrees).to_radians().sin(), 0.5e-9)
  }
}
