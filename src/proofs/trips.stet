// Why one search says what a square meets with its trips: more watching meets no fewer targets.

part of trips

proof fn more_watching_meets_as_many(survey: Survey, fewer: Times, more: Times, targets: Int) {
  require every minute: Int {
    if fewer.has(minute) { more.has(minute) }
  }

  claim if survey.can_meet(fewer, targets) { survey.can_meet(more, targets) }

  prove every picks: [Size] {
    every target: Int {
      survey.total(picks, fewer, target) <= survey.total(picks, more, target)
    }
  }
}

proof fn watching_decides(square: Square, trips: [Trip], watched: Times) {
  require every minute: Int { watched.has(minute) == would_watch(square, trips, minute) }
  claim every targets: Int {
    if square.survey.can_meet(watched, targets) {
      reaches(square, trips, targets)
    } else {
      falls_short(square, trips, targets)
    }
  }

  prove every some_minutes: Times {
    every all_minutes: Times {
      every targets: Int {
        if (every minute: Int { all_minutes.has(minute) or not some_minutes.has(minute) })
            and square.survey.can_meet(some_minutes, targets) {
          square.survey.can_meet(all_minutes, targets)
        }
      }
    }
  } by {
    more_watching_meets_as_many(square.survey, some_minutes, all_minutes, targets)
  }
}
