// The choice between waiting for a job's machine and restarting the job on another.
import json { Json }
import server/store

// The two forecasts that justified a move. One that wouldn't finish sooner can't be made.
pub type Move {
  pub readonly finish_by_restarting: Moment,
  pub readonly finish_by_waiting: Moment?,  // none if waiting would never finish the job
}
  claim if @finish_by_waiting is some(waiting) { @finish_by_restarting < waiting }

pub Move is store.Row
pub Move is Json { writes_null = true }

// Returns none to wait, as it does for a tie.
pub fn weigh(restarting: Moment, waiting: Moment?) -> Move? {
  claim (result is none) == (waiting is some(finish) and finish <= restarting)
  claim if result is some(move) {
    move.finish_by_restarting == restarting and move.finish_by_waiting == waiting
  }

  if waiting is some(finish) and finish <= restarting { return none }
  Move { finish_by_restarting: restarting, finish_by_waiting: waiting }
}
