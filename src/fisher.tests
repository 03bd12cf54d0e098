// monitor.tests compares the recorded z scores with a plain model. These are the edges.
fn z_of(control: Size, treatment: Size, bad_control: Size, bad_treatment: Size) -> F64 {
  good = Counts { control: control - bad_control, treatment: treatment - bad_treatment }
  z_score(good, Counts { control: bad_control, treatment: bad_treatment })
}

test "a p of exactly a half gives a z of 0, with no sign" (cases: u16) {
  size = Int(cases) + each(30, 1000, 5_000_000)
  expect z_of(size, size, cases, Int(cases) + 1).bits() == 0
  expect z_of(size, size, Int(cases) + 1, cases).bits() == 0
}

test "z stops at 10, even if p is too small for a float" {
  size = each(50, 5_000_000)
  expect (z_of(size, size, size, 0), z_of(size, size, 0, size)) == (10.0, -10.0)
}

test "it's accurate for ten million users" {
  // With 5% treated, four cases are all theirs about 0.05^4 of the time.
  expect z_of(9_500_000, 500_000, 0, 4).is_near(-4.36868, 1e-5)

  // The treatment has 2,000 cases too many, and the count is all but normal, with this variance.
  expect z_of(5_000_000, 5_000_000, 2_498_000, 2_502_000)
    .is_near(-1999.5 / F64(625_000).sqrt(), 1e-5)
}
