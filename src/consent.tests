import ./samples { granted, no_terms }

const now = Moment.from_seconds(1_800_000_000)

test "consent is only for the interview and the audience that the register names" {
  expect confirm(granted(), "mill", "schools", now).interview == "mill"
  expect confirm(granted(), "farm", "schools", now) fails :misdirected
  expect confirm(granted(), "mill", "researchers", now) fails :misdirected
}

test "only a grant counts, even if old terms come with another status" {
  answer = Answer { ..granted(), status: each(Status.pending, Status.refused, Status.withdrawn) }
  expect confirm(answer, "mill", "schools", now) fails :not_granted
}

test "a grant with no terms isn't a grant of everything" {
  expect confirm(Answer { ..granted(), terms: none }, "mill", "schools", now) fails :no_terms
}

test "consent ends at the moment that it expires" {
  answer = granted(Terms { ..no_terms(), expires: now })
  expect confirm(answer, "mill", "schools", now - 1ms).terms.expires == now
  expect confirm(answer, "mill", "schools", now + each(0s, 24h)) fails :expired
}
