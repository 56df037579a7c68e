// When a machine should upload. It goes on computing while it does, so an upload costs only time on
// the slow link, and saves only the work that a move would lose.
import ./history { patience, Outlook }
import ./schedule { Schedule }
import ./week { one_week }

pub data Situation {
  now: Moment,
  stop_at: Moment,    // when a class next begins, or else a week from now
  next_cut: Moment?,  // when an announced power cut next begins
  last_upload: Moment,
  transfer: Duration,
  has_result: Bool,
} where transfer > 0s

// Returns when to start the next upload, or none if it has to wait for a later plan.
pub fn next_upload(situation: Situation, outlook: Outlook) -> Moment? {
  // An upload is over by the time the run has to stop, and a result isn't kept waiting.
  claim if result is some(start) {
    situation.now <= start and start + situation.transfer <= situation.stop_at
  }

  claim if situation.has_result and situation.now + situation.transfer <= situation.stop_at {
    result == situation.now
  }

  // Whatever the machine's habits, nothing else is sent into an announced cut. And if there's time
  // for an upload before the cut, it's planned while a check-in is still sure to hear of it.
  claim if situation.next_cut is some(cut) and not situation.has_result and result is some(start) {
    start <= cut - situation.transfer
  }

  claim if situation.next_cut is some(cut)
      and cut < situation.now + one_week
      and situation.now + situation.transfer <= situation.stop_at
      and situation.now <= cut - situation.transfer <= situation.now + patience {
    result is not none
  }

  Situation { now, stop_at, transfer, .. } = situation
  if now + transfer > stop_at { return none }
  if situation.has_result { return now }

  due = situation.regular_upload(outlook)
  match situation.next_stop(outlook.schedule) {
    // The next plan will end later, so there's no last chance to upload for.
    :end_of_plan(end) => if due <= end - transfer { due } else { none }
    :interruption(begins) => {
      last_chance = situation.last_chance(begins) else return situation.upload_for_cut(begins)

      // A regular upload mustn't still be going at the last chance, which would have more in it.
      if due + transfer <= last_chance { due } else { last_chance }
    }
  }
}

// Returns when an upload has to start, to be over by a deadline. That's none if it's too late.
fn Situation.last_chance(self, deadline: Moment) -> Moment? {
  if deadline - @transfer < @now { none } else { deadline - @transfer }
}

// Returns when an upload is due if nothing's ahead. The interval is from Young's formula, which
// balances the time spent uploading against the work that's at risk.
fn Situation.regular_upload(self, outlook: Outlook) -> Moment {
  interval = 1s * (2 * @transfer.seconds() * outlook.time_between_surprises.seconds()).isqrt()
  max(@now, @last_upload + interval)
}

// Returns the first time that's known to stop the machine, which is a class or an announced cut.
fn Situation.certain_stop(self) -> Moment { min(@stop_at, @next_cut else @stop_at) }

// An interruption is a class, an announced cut or a habit. A plan reaches a week ahead at most.
type Stop = interruption(Moment) | end_of_plan(Moment)

// A machine that's working in a usually busy time has no habit ahead until that time is over.
fn Situation.next_stop(self, schedule: Schedule) -> Stop {
  first = match schedule.quiet_from(@now) {
    some(quiet) if quiet.start <= @now < quiet.end => min(@certain_stop(), quiet.end)
    else => @certain_stop()
  }

  if first < @now + one_week { :interruption(first) } else { :end_of_plan(first) }
}

// When it's too late to beat an interruption, an upload waits for a plan that's made after that has
// begun. But if a cut follows too closely for such a plan, the cut's upload is timed now.
fn Situation.upload_for_cut(self, missed: Moment) -> Moment? {
  cut = try @next_cut
  if cut - @transfer <= missed + patience { @last_chance(@certain_stop()) } else { none }
}
