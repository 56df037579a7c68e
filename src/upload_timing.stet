// When a machine should upload. It goes on computing while it does, so an upload costs only time on
// the slow link, and saves only the work that a move would lose.
import ./history { patience, Outlook }
import ./week { one_week }

pub data Situation {
  now: Moment,
  stop_at: Moment,
  next_cut: Moment?,  // when an announced power cut next begins
  last_upload: Moment,
  transfer: Duration,
  has_result: Bool,
} where transfer > 0s

// Young's formula, which balances the time spent uploading against the work that's at risk.
fn interval(transfer: Duration, time_between_surprises: Duration) -> Duration {
  1s * (2 * transfer.seconds() * time_between_surprises.seconds()).isqrt()
}

// Returns when to start the next upload, or none if it has to wait for a later plan.
pub fn next_upload(run: Situation, outlook: Outlook) -> Moment? {
  // An upload is over by the time the run has to stop, and a result isn't kept waiting.
  claim if result is some(start) { run.now <= start and start + run.transfer <= run.stop_at }
  claim if run.has_result and run.now + run.transfer <= run.stop_at { result == run.now }

  // Whatever the machine's habits, nothing else is sent into an announced cut. And if there's time
  // for an upload before the cut, it's planned while a check-in is still sure to hear of it.
  claim if run.next_cut is some(cut) and not run.has_result and result is some(start) {
    start <= cut - run.transfer
  }

  claim if run.next_cut is some(cut)
      and cut < run.now + one_week
      and run.now + run.transfer <= run.stop_at
      and run.now <= cut - run.transfer <= run.now + patience {
    result is not none
  }

  if run.now + run.transfer > run.stop_at { return none }
  if run.has_result { return run.now }

  var deadline = min(run.stop_at, run.next_cut else run.stop_at)
  if deadline - run.transfer < run.now { return none }
  if outlook.schedule.quiet_from(run.now) is some(quiet) and quiet.start <= run.now < quiet.end {
    // It's too late to beat a habit, so this waits for a plan in the busy time, unless a cut can't.
    if quiet.end - run.transfer < run.now {
      is_cut_near = run.next_cut is some(cut) and cut - run.transfer <= quiet.end + patience
      return if is_cut_near { deadline - run.transfer } else { none }
    }

    deadline = min(deadline, quiet.end)
  }

  last_chance = deadline - run.transfer
  due = max(run.now, run.last_upload + interval(run.transfer, outlook.time_between_surprises))

  // With nothing ahead, a plan ends a week from each check-in, so its last chance never comes.
  if deadline == run.now + one_week {
    return if due <= last_chance { due } else { none }
  }

  // A regular upload mustn't still be going at the last chance, which would have more in it.
  if due + run.transfer > last_chance { last_chance } else { due }
}
