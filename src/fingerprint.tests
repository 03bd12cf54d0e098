import ./cohort { Assignment, Reading }
import ./samples { day, roster_of }

// The users with even numbers are the control group, except that those in `moved` change sides.
fn numbered_roster(numbers: [Int], moved: [Int] = []) -> Roster {
  roster_of(numbers.map(number => {
    group: Group = if (number % 2 == 0) != moved.has(number) { :control } else { :treatment }
    ("u{number}", group, 1)
  }))
}

fn first(count: Size) -> List<Int> { List.filled_by(count, number => number) }

fn fingerprint_of(numbers: [Int]) -> Fingerprint {
  Fingerprint.of(numbered_roster(numbers).cohort(7, day(9)))
}

test "the same users match in any order, whoever has joined since" {
  numbers = first(each(0, 5, 3000))
  var roster = numbered_roster(numbers.reversed())
  roster.assign("newcomer", Assignment { group: :control, date: day(2) })
  expect fingerprint_of(numbers).is_digest_of(roster, 7, day(9))
  expect fingerprint_of(numbers).is_sample_in(roster, 7, day(9))
}

test "the digest notices one user who was replaced, or two who swapped groups" (number: u8) {
  numbers = first(300)
  counted = fingerprint_of(numbers)
  replaced = numbers.map(other => if other == number { other + 1000 } else { other })
  expect not counted.is_digest_of(numbered_roster(replaced), 7, day(9))
  expect not counted.is_digest_of(numbered_roster(numbers, moved: [number, number + 1]), 7, day(9))
}

test "a small checkpoint's sample notices any user who changed groups" (number: u8) {
  numbers = first(1000)
  expect not fingerprint_of(numbers)
    .is_sample_in(numbered_roster(numbers, moved: [number]), 7, day(9))
}

test "a large checkpoint's sample is small, and notices a loss of 1% from any part of it" {
  numbers = first(each(1001, 20_000))
  counted = fingerprint_of(numbers)
  expect 450 <= counted.sample.size <= 1100

  part = each(0, 50, 99)
  rest = numbers.filter(number => number * 100 / numbers.size != part)
  expect not counted.is_sample_in(numbered_roster(rest), 7, day(9))
}

// XXH64's published hashes of no bytes, with seeds 0 and 1, and a digest as it's saved.
expect hash_of("", :control) == 0xef46db3751d8e999
expect hash_of("", :treatment) == 0xd5afba1336a3be4b
expect fingerprint_of([0, 1, 2]).digest == "a8f06a20fb74db52"

test "users with the same amounts have different digests, which later versions have to match" {
  var counted = numbered_roster([0, 1]).cohort(7, day(9))
  readings = [Reading { value: 12.5, before: 3.0 }, Reading { value: 0.0, before: none }]
  for user in ["u0", "u1"] {
    if counted.accepts(user, day(9)) { counted.observe(user, readings) }
  }

  expect Fingerprint.of(counted).outcomes.values() == ["7afe93db567c232a", "15cf89ab751df629"]
}
