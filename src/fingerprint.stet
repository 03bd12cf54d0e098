// Recognizes the users whom a checkpoint counted, without keeping a list of millions of them.
//
// If the assignments still give the checkpoint as many users as it counted, a digest of them all
// shows whether they're the same ones. But some may have been logged late, which is harmless, and
// a digest can't tell that from a replacement. So a sample of the users is kept as well. It also
// shows how many of them have had their outcomes changed.
import json { Json }
import time
import xxh
import ./cohort { Cohort, Group, Roster }

// The sample has everyone up to this size. Beyond it, it has about 500 to 1,000 users.
const sample_size = 1000

// `outcomes` has a digest of each sampled user's readings. It's empty if the checkpoint was
// recorded before those were kept.
pub data Fingerprint { digest: Text, sample: Map<Text, Group>, outcomes: Map<Text, Text> = Map() }

pub Fingerprint is Json { omits_defaults = true }

pub fn Fingerprint.of(counted: Cohort) -> Fingerprint {
  // The sample has only users who counted, in their own groups. Up to 1,000, it has all of them.
  claim every user, group in result.sample { counted.members.get(user)?.group == group }
  claim if counted.members.size <= 1000 {
    every user, member in counted.members { result.sample.get(user) == member.group }
  }

  claim result.has_outcomes_of(counted)

  one_in = u64(max(counted.members.size.ceil_div(sample_size), 1))
  var sum: u64 = 0, sample = Map<Text, Group>()
  for user, member in counted.members {
    hash = hash_of(user, member.group)
    sum +%= hash
    if hash % one_in == 0 { sample[user] = member.group }
  }

  var outcomes = Map<Text, Text>()
  for user, _ in sample {
    if outcome_digest(counted, user) is some(digest) { outcomes[user] = digest }
  }

  Fingerprint { digest: sum.hex(16), sample, outcomes }
}

// It has the digest of what was read for each user in the sample, and for nobody else.
pub spec fn Fingerprint.has_outcomes_of(self, counted: Cohort) -> Bool {
  every user: Text {
    @outcomes.get(user) == if @sample.has(user) { outcome_digest(counted, user) } else { none }
  }
}

// Counts the sampled users who now have other readings. One who has none is missing, not changed.
pub fn Fingerprint.count_changed(self, counted: Cohort) -> Int {
  // An export that gives them what they had is never taken for a change.
  claim if @has_outcomes_of(counted) { result == 0 }

  @outcomes.count((user, was) => outcome_digest(counted, user) is some(now) and now != was)
}

// Says whether everyone in the sample has finished by `date`, in the group that they had.
pub fn Fingerprint.is_sample_in(self, roster: Roster, days: Int, date: time.Date) -> Bool {
  claim result == every user, group in @sample {
    roster.users.get(user) is some(known)
      and known.group == group
      and known.date.day_number() + days < date.day_number()
  }

  @sample.all((user, group) => {
    roster.users.get(user) is some(known) and known.group == group and known.is_finished(days, date)
  })
}

// Says whether those who have finished by `date` are exactly the users who were counted.
pub fn Fingerprint.is_digest_of(self, roster: Roster, days: Int, date: time.Date) -> Bool {
  var sum: u64 = 0
  for user, known in roster.users {
    if known.is_finished(days, date) { sum +%= hash_of(user, known.group) }
  }

  sum.hex(16) == @digest
}

// Digests are saved, so this can't change. Adding the hashes up makes the rows' order irrelevant.
fn hash_of(user: Str, group: Group) -> u64 {
  xxh.xxh64(user, seed: if group is :control { 0 } else { 1 })
}

// These are saved too. The id goes in, so that users with the same amounts have different digests.
fn outcome_digest(counted: Cohort, user: Str) -> Text? {
  readings = try counted.outcomes.get(user)
  var cells = List<u8>()
  for reading in readings {
    cells.put_le64(bits_of(reading.value))
    cells.put_le64(bits_of(reading.before))
  }

  xxh.xxh64(cells, seed: xxh.xxh64(user)).hex(16)
}

// Gives -0 the bits of 0, and a blank those of no number.
fn bits_of(cell: F64?) -> u64 {
  number = cell else return u64.max_value()
  if number == 0.0 { 0 } else { number.bits() }
}
