type Percent = Int where 1 <= it <= 99

// Returns the chance of each size of treatment group, by assigning one user at a time.
fn size_chances(total: Int, share: F64) -> List<F64> {
  var chances: List<F64> = [1.0]
  for _ in 0..total {
    var next = List.filled(chances.size + 1, 0.0)
    for size, chance in chances {
      next[size] += chance * (1.0 - share)
      next[size + 1] += chance * share
    }

    chances = next
  }

  chances
}

test "the split's p agrees with a plain model" (control: u8, treatment: u8, percent: Percent) {
  users = Counts { control, treatment }
  share = F64(percent) / 100.0
  chances = size_chances(users.total(), share)
  tail = min(chances[..users.treatment + 1].sum(), chances[users.treatment..].sum())
  expect p_value(users, share).is_near(min(2.0 * tail, 1.0), 1e-9 * tail + 1e-300)
}

test "an even split of a million users may be 3.29 standard deviations off, either way" {
  side = each(-1, 1)
  expect is_plausible(
    Counts { control: 500_000 + side * 1645, treatment: 500_000 - side * 1645 },
    0.5,
  )
  expect not is_plausible(
    Counts { control: 500_000 + side * 1646, treatment: 500_000 - side * 1646 },
    0.5,
  )
}

expect is_plausible(Counts { control: 900, treatment: 100 }, 0.1)
expect not is_plausible(Counts { control: 100, treatment: 900 }, 0.1)
expect not is_plausible(Counts { control: 11, treatment: 0 }, 0.5)
expect is_plausible(Counts { control: 0, treatment: 0 }, 0.5)
