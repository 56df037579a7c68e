// When a machine should upload. It goes on computing while it does, so an upload costs only time on
// the slow link, and saves only the work that a move would lose.
import ./history { Outlook }
import ./week { one_week }

pub data Situation {
  now: Moment,
  stop_at: Moment,
  last_upload: Moment,
  transfer: Duration,
  has_result: Bool,
} where transfer > 0s

// Young's formula, which balances the time spent uploading against the work that's at risk.
fn interval(transfer: Duration, time_between_surprises: Duration) -> Duration {
  1s * (2 * transfer.seconds() * time_between_surprises.seconds()).isqrt()
}

// Returns when to start the next upload, or none if it has to wait for a later plan.
pub fn next_upload(run: Situation, outlook: Outlook) -> Moment? {
  // An upload is over by the time the run has to stop, and a result isn't kept waiting.
  claim if result is some(start) { run.now <= start and start + run.transfer <= run.stop_at }
  claim if run.has_result and run.now + run.transfer <= run.stop_at { result == run.now }

  if run.now + run.transfer > run.stop_at { return none }
  if run.has_result { return run.now }

  var quiet_until = run.stop_at
  if outlook.schedule.quiet_from(run.now) is some(stretch) and stretch.start == run.now {
    quiet_until = min(quiet_until, stretch.end)
  }

  last_chance = quiet_until - run.transfer
  if last_chance < run.now { return none }

  due = max(run.now, run.last_upload + interval(run.transfer, outlook.time_between_surprises))

  // With nothing ahead, a plan ends a week from each check-in, so its last chance never comes.
  if quiet_until == run.now + one_week {
    return if due <= last_chance { due } else { none }
  }

  // A regular upload mustn't still be going at the last chance, which would have more in it.
  if due + run.transfer > last_chance { last_chance } else { due }
}
