// Terms that tie the calendar's stretches to the minutes that the protocol makes valid.

part of overlaps

spec fn Credit.is_offered(self, sessions: [Session], minute: Int) -> Bool {
  any session in sessions { session.date == @date and session.offers(@target, minute) }
}

spec fn Credit.is_in(self, stretches: [Stretch], minute: Int) -> Bool {
  any one in stretches {
    one.credit == self and one.span.start <= minute < one.span.end
  }
}

spec fn SharedMinute.is_among(self, stretches: [Stretch], days_apart: Int) -> Bool {
  @earlier.date.day_number() + days_apart <= @later.date.day_number()
    and @earlier.is_in(stretches, @minute)
    and @later.is_in(stretches, @minute)
}
