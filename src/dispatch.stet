// What happens when a machine checks in. This is the only place where a job is given to a machine.
part check_in_terms

import error
import ./availability
import ./calendar { has_class, next_class, next_cut }
import ./calendar_spec { is_class_time }
import ./forecast
import ./forecast_spec {
  as_seen_by, finish_by_restarting, finish_by_waiting, has_future, is_held_up,
}
import ./job { Job }
import ./move { Move }
import ./plan { CheckIn, Obstacle, Pause, Plan, RunOrder }
import ./presence { Times, Viewpoint }
import ./progress { has_heard, same_but_for_save, Run }
import ./state { is_same_job, keeps_record, Machine, State }
import ./upload_timing { next_upload, Situation }

// Returns the id of the job that a machine would be given. This may weigh a move for every job, so
// it's done before the check-in's change, where it doesn't hold up other machines.
pub fn propose(state: State, name: Str, sent: CheckIn, times: Times) -> Text? {
  machine = try state.machines.get(name)
  is_in_class_now = has_class(state.classes_for(machine), state.periods_for(machine), times.now)
  if is_in_class_now or sent.in_use or state.job_on(name) is not none { return none }

  // The check-in may end an absence, so this goes by a copy that has learned from it.
  var heard = copy state

  // allow(lost-edit): `check_in` is what records it.
  availability.record_check_in(edit heard, name, machine, sent, times)
  offer = try find_offer(heard, name, machine, viewpoint_of(machine, times), from: "")
  offer.id
}

// `proposed` only says where to start looking for a job. Whether to give it is decided here.
pub fn check_in(
  edit state: State,
  name: Str,
  sent: CheckIn,
  times: Times,
  proposed: Text?,
) -> Plan {
  claim only_moves(old state, state)
  claim changes_own_parts(old state, state, name)
  claim keeps_records(old state, state)
  claim if succeeds { records_check_in(old state, state, name, sent) }
  claim follows_forecasts(old state, state, name, as_seen_by(old state, name, times))
  claim waits_after_give_ups(old state, state, name, times.now)

  // The number of machines that a researcher has never goes up to more than their limit.
  claim every owner: Text {
    if succeeds and (old state).limits.row(owner) is some(most) {
      state.machines_of(owner) <= max(most, (old state).machines_of(owner))
    }
  }

  // No run is planned into a class in the machine's room.
  claim if succeeds and result is :run(order) {
    (old state).machines.row(name) is some(machine)
      and (old state).rooms.row(machine.room) is some(room)
      and times.now < order.stop_at
      and every moment: Moment {
        if times.now <= moment < order.stop_at {
          not is_class_time(room.classes, (old state).calendar, machine.room, moment)
        }
      }
  }

  // Nor does a machine run while a student is at it. It's told to run only a job that it holds, and
  // any upload is planned within the run.
  claim if succeeds and result is :run(order) {
    not sent.in_use
      and state.jobs.row(order.job) is some(job)
      and job.progress.is_held_by(name, order.run)
      and order.resume_from >= job.progress.uploaded
      and if order.upload_at is some(start) { times.now <= start < order.stop_at }
  }

  // A run goes on from what's on its machine's disk, so no unit is skipped or needlessly repeated.
  claim if succeeds and result is :run(order) {
    state.jobs.row(order.job) is some(job)
      and job.progress.runs.last() is some(run)
      and order.resume_from == run.saved
      and order.download == run.needs_download
      and order.units == job.progress.units
      and order.command == job.command
  }

  // `idle`, or another run's number, makes a machine discard its save.
  claim if succeeds {
    match result {
      :idle => every id: Text {
        if state.jobs.row(id) is some(job) {
          not job.progress.is_held_by(name, job.progress.runs.size)
        }
      }
      :pause(paused) => state.jobs.row(paused.job)?.progress.is_held_by(name, paused.run) == true
      :run(_) => true
    }
  }

  now = times.now
  machine = error.found(state.machines.get(name))
  periods = state.periods_for(machine)
  stop_at = next_class(state.classes_for(machine), periods, now)
  obstacle: Obstacle? = if stop_at == now { :class } else if sent.in_use { :in_use } else { none }

  availability.record_check_in(edit state, name, machine, sent, times)
  record_local_save(edit state, name, sent)
  if obstacle is none and state.job_on(name) is none and proposed is some(from) {
    claim_job(edit state, name, machine, viewpoint_of(machine, times), from)
  }

  (id, job) = state.job_on(name) else return :idle
  number = job.progress.runs.size
  if obstacle is some(reason) { return :pause(Pause { job: id, run: number, reason }) }

  run = job.progress.current() else panic("a job that's on a machine has a run")
  situation = Situation {
    now,
    stop_at,
    next_cut: next_cut(periods, now),
    last_upload: run.uploaded_at.round_down(1s),
    transfer: machine.hardware.transfer_time(job.transfer_bytes()),
    has_result: run.saved == job.progress.units,
  }

  :run(RunOrder {
    job: id,
    run: number,
    command: job.command,
    units: job.progress.units,
    resume_from: run.saved,
    download: run.needs_download,
    stop_at,
    upload_at: next_upload(situation, availability.outlook(state, name)),
  })
}

// Returns how a check-in judges the other machines, given its own as it was before the check-in.
fn viewpoint_of(machine: Machine, times: Times) -> Viewpoint {
  machine.presence?.viewpoint(times) else times.viewpoint()
}

fn record_local_save(edit state: State, name: Str, sent: CheckIn) {
  claim only_updates_saves(old state, state)
  claim changes_own_parts(old state, state, name)
  claim keeps_records(old state, state)
  claim if succeeds { records_check_in(old state, state, name, sent) }

  // Nobody gains or loses a machine. A proof knows an index's rows only once a lookup has returned,
  // and the store counts them only up to 2^50.
  claim every owner: Text {
    if state.job_on(name) returns _ {
      min(machines_held(state, owner), 1 << 50) == (old state).machines_of(owner)
    }
  }

  // The job may have been removed, and then there's nothing to record.
  if sent.saved is some(save) {
    _ = state.jobs.update(save.job, job => {
      // A refusal would tell a stranger that the job exists, and how large it is.
      if not job.progress.was_run_by(name, save.run) { return }
      if save.units > job.progress.units {
        fail error.bad_request("The job doesn't have that many units.", code: "too_many_units")
      }

      job.progress.record_save(name, save.run, save.units)
    })
  }

  // A machine that doesn't mention its current run has nothing of it.
  (id, held) = state.job_on(name) else return
  number = held.progress.runs.size
  if sent.saved is some(save) and save.job == id and save.run == number { return }
  _ = state.jobs.update(id, job => job.progress.record_save(name, number, 0))
}

fn claim_job(edit state: State, name: Str, machine: Machine, viewpoint: Viewpoint, from: Str) {
  proved require has_future(viewpoint.now)
  proved require state.machines.row(name) is some(row) and is_same_machine(row, machine)
  claim only_moves(old state, state)
  claim changes_own_parts(old state, state, name)
  claim keeps_records(old state, state)
  claim only_ends_runs(old state, state)
  claim follows_forecasts(old state, state, name, viewpoint)
  claim waits_after_give_ups(old state, state, name, viewpoint.now)
  claim keeps_to_limits(old state, state)

  offer = find_offer(state, name, machine, viewpoint, from) else return
  _ = state.jobs.update(offer.id, job => {
    if offer.move is some(justified) { job.progress.release(:moved(justified)) }
    job.progress.start(name, viewpoint.now)
  })

  prove (old state).jobs.row(offer.id) is some(was)
    and state.jobs.row(offer.id) is some(job)
    and job.owner == was.owner
    and job.progress.current() is not none
    and (was.progress.current() is none) == (offer.move is none)
  prove every owner: Text {
    if (old state).jobs.row(offer.id) is some(was)
        and was.owner == owner
        and was.progress.current() is not none {
      (old state).jobs.rows_with(it => it.held_for, owner).has(offer.id)
    }
  }
}

// Returns the researchers whose jobs a machine may not have yet, because it gave one up.
fn barred_owners(state: State, name: Str, now: Moment) -> Set<Text> {
  claim every owner: Text { result.has(owner) == has_to_wait(state, name, owner, now) }

  var owners = Set<Text>()
  for row in state.jobs.all_with_key(it => it.given_up_by, name) {
    invariant every id: Text {
      if state.jobs.row(id) is some(job)
          and job.was_given_up_by(name)
          and job.was_just_given_up_by(name, now) {
        _rest.rows_left().has(id) or owners.has(job.owner)
      }
    }

    job = row.value()
    if job.was_just_given_up_by(name, now) { owners.add(job.owner) }
  }

  owners
}

data Offer { id: Text, move: Move? }

// Finds the oldest job that a free machine can begin now and can finish. If another machine has
// that job, it has to be away, and a restart here has to be expected to finish sooner. If none has,
// its owner has to be under their limit.
fn find_offer(
  state: State,
  name: Str,
  machine: Machine,
  viewpoint: Viewpoint,
  from: Str,
) -> Offer? {
  proved require has_future(viewpoint.now)
  proved require state.machines.row(name) is some(row) and is_same_machine(row, machine)
  claim if result is some(offer) {
    state.jobs.row(offer.id) is some(job)
      and not has_to_wait(state, name, job.owner, viewpoint.now)
      and finish_by_restarting(state, job, name, viewpoint.now) is not none
      and if offer.move is some(made) {
        job.progress.runs.last() is some(run) and justifies(state, job, run, name, viewpoint, made)
      } else {
        job.progress.current() is none and is_under_limit(state, job.owner)
      }
  }

  // It passes over no queued job that's due to it, whatever anyone else's limit is.
  claim every id: Text {
    if id >= from and state.jobs.row(id) is some(job) and is_due(state, job, name, viewpoint.now) {
      result is some(offer) and offer.id <= id
    }
  }

  outlook = availability.outlook(state, name)
  barred = barred_owners(state, name, viewpoint.now)
  for row in state.jobs.all_with_key(it => it.open, true).from(from) {
    invariant every id: Text {
      if id >= from and state.jobs.row(id) is some(job) and job.is_open() {
        _rest.rows_left().has(id) or not is_due(state, job, name, viewpoint.now)
      }
    }

    job = row.value()
    prove state.jobs.row(row.key()) is some(stored) and identical(stored, job)
    current = job.progress.current()
    if current is some(run) and availability.is_running(state, run, viewpoint) { continue }
    if job.was_given_up_by(name) or barred.has(job.owner) { continue }
    if current is none and state.is_at_limit(job.owner) { continue }

    work = forecast.work_to_restart(job, machine.hardware, outlook)
    if not work.can_begin(outlook.schedule, viewpoint.now) {
      prove finish_by_restarting(state, job, name, viewpoint.now) is none
      continue
    }

    restarting = work.finish(outlook.schedule, viewpoint.now) else {
      prove finish_by_restarting(state, job, name, viewpoint.now) is none
      continue
    }

    prove finish_by_restarting(state, job, name, viewpoint.now) == restarting
    run = current else return Offer { id: row.key(), move: none }

    waiting = availability.forecast_stay(state, job, run, viewpoint).finish
    if move.weigh(restarting, waiting) is some(sooner) {
      return Offer { id: row.key(), move: sooner }
    }
  }

  none
}
