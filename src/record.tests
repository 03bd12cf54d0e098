import ./samples { day, sample_plan }

fn record_after(decisions: [Decision]) -> Record {
  var record = Record.new(sample_plan())
  for decision in decisions {
    users = Counts { control: record.checkpoints.size + 5, treatment: 5 }
    date = record.due_date(day(31))
    record.add(Checkpoint { date, recorded_on: day(31), users, analysis: none, decision })
  }

  record
}

test "checkpoints come in order, each from its own date" {
  expect record_after([]).due_date(day(9)) fails :not_due(_)
  expect record_after([]).due_date(day(each(10, 25, 9999))) == day(10)
  expect record_after([:keep_going]).due_date(day(19)) fails :not_due(_)
  expect record_after([:keep_going]).due_date(day(20)) == day(20)
}

test "nothing follows a stop, or the last planned checkpoint" {
  ending = each(Decision.stop_for_benefit, :stop_for_harm, :inconclusive)
  expect record_after([ending]).due_date(day(99)) fails :ended
  expect record_after([:keep_going, :keep_going, :keep_going]).due_date(day(99)) fails :ended
}

test "a record reads back as it was saved" {
  record = record_after([:keep_going, each(Decision.all)])
  expect record.to_json().contains(`"decision": "continue"`)
  expect Record.parse(record.to_json()) == record
}

test "a record that's cut short or breaks the rules can't be read" {
  saved = record_after([:keep_going, :inconclusive]).to_json()
  damaged = each(
    "",
    saved.replace("]\n}", ""),
    saved.replace("continue", "stop_for_harm"),
    saved.replace(`"control": 6`, `"control": 4`),
    saved.replace(`"date": "2020-01-20"`, `"date": "2020-01-21"`),
    saved.replace("2020-01-31", "2020-01-15"),
  )
  expect Record.parse(damaged) fails json.Error { .. }
}
