import ../sea/clinging

test "a manta glows until it's tired, and then is dark" {
  expect light_of(0, Clinging(), 1.0) == 1.0
  expect light_of(0, clinging.with_tired_mantas(), 1.0) == 0.0
}
