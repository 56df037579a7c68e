// What the stored data says about a machine: whether it's free now, and when it's expected to be.
import settings
import ./calendar { has_class }
import ./forecast
import ./forecast_spec { finish_by_waiting, has_future, is_held_up, learned }
import ./history { History, Outlook }
import ./job { Job }
import ./plan { CheckIn }
import ./presence { Presence, Times, Viewpoint }
import ./progress { Run }
import ./state { Machine, State }

// main gives this to the handlers.
pub data ServerStart { at: Moment }

// Plans are in whole seconds.
pub fn times_at(now: Moment) -> Times {
  Times { now: now.round_down(1s), up_since: settings.Given<ServerStart>.get().at.round_down(1s) }
}

pub fn viewpoint_at(now: Moment) -> Viewpoint { times_at(now).viewpoint() }

pub type Condition = free | in_class | in_use | silent

pub fn condition(state: State, machine: Machine, viewpoint: Viewpoint) -> Condition {
  if has_class(state.classes_for(machine), state.periods_for(machine), viewpoint.now) {
    return :in_class
  }

  presence = machine.presence else return :silent
  if presence.is_silent(viewpoint) { :silent } else if presence.is_in_use { :in_use } else { :free }
}

fn history_of(state: State, name: Str, now: Moment) -> History {
  state.histories.get(name) else History { watched_since: now }
}

// Returns what was known of a machine when it was last free, under the timetable and the calendar
// as they stand. It isn't given the time, so that staying away can't change it.
pub fn outlook(state: State, name: Str) -> Outlook {
  claim learned(state, name) is some(known) and identical(result, known)

  machine = state.machines.get(name) else panic("only an enrolled machine is asked about")

  // One that has never checked in has nothing to learn from, at any time.
  until = machine.presence?.last_free else Moment.epoch()
  history_of(state, name, until)
    .outlook(state.classes_for(machine), state.periods_for(machine), until)
}

// Returns the last time, up to now, at which the server could tell which machines were silent.
// That's now, except just after a start, when it's some time before the server stopped.
fn last_look(state: State, times: Times) -> Moment {
  if not times.has_just_started() { return times.now }

  // Older data has no `watched_until`, and the clock may have been set back since it was noted.
  min(state.watched_until else last_check_in(state), times.now)
}

fn last_check_in(state: State) -> Moment {
  state.machines.all().values().filter_map(it => it.presence?.last_seen).max() else Moment.epoch()
}

// Notes that the server is up, so that a machine that's silent now isn't excused if it stops.
pub fn record_watch(edit state: State, times: Times) {
  state.watched_until = last_look(state, times)
}

// Notes that a machine has checked in, and learns from any absence that this ends.
pub fn record_check_in(
  edit state: State,
  name: Str,
  take machine: Machine,
  sent: CheckIn,
  times: Times,
) {
  // While a student stays at a machine, its check-ins change nothing that `outlook` goes by.
  claim if sent.in_use
      and (old machine).presence is some(was)
      and was.is_in_use
      and times.now - was.last_seen <= 3m {
    state.machines.row(name)?.presence?.last_free == was.last_free
      and state.histories.row(name) == (old state).histories.row(name)
  }

  // Each check-in is a look, and is noted, since a server that's killed can't note when it stopped.
  // This machine is judged by the same look, which shows any silence that the server has watched.
  looked_at = last_look(state, times)
  state.watched_until = looked_at

  if edit machine.presence is some(presence) {
    was_seen_silent = presence.is_overdue_at(looked_at)
    if presence.check_in(sent, times, was_seen_silent) is some(absence) {
      var history = history_of(state, name, times.now)
      history.record(absence, state.classes_for(machine))
      state.histories.put(name, history)
    }
  } else {
    machine.presence = Presence(sent, times.now)
    state.histories.put(name, History { watched_since: times.now })
  }

  state.machines.put(name, machine)
}

// What's expected of a job if it stays where it is. Either time is none if it would never come.
pub data Stay { resumes: Moment?, finish: Moment? }

fn machine_of(state: State, run: Run) -> Machine {
  state.machines.get(run.machine) else panic("a machine that has a job is enrolled")
}

// Returns whether the machine of a job's current run is free to work on it.
pub fn is_running(state: State, run: Run, viewpoint: Viewpoint) -> Bool {
  claim if has_future(viewpoint.now) and state.machines.row(run.machine)?.presence is not none {
    result == not is_held_up(state, run.machine, viewpoint)
  }

  condition(state, machine_of(state, run), viewpoint) is :free
}

// Returns whether a run's machine has usual quiet stretches, but none that a transfer fits in.
pub fn has_slow_link(state: State, job: Job, run: Run) -> Bool {
  machine = machine_of(state, run)
  expected = outlook(state, run.machine)
  longest = expected.schedule.usual_week().longest_quiet() else return false
  longest < machine.hardware.transfer_time(job.transfer_bytes())
}

pub fn forecast_stay(state: State, job: Job, run: Run, viewpoint: Viewpoint) -> Stay {
  claim state.machines.row(run.machine)?.presence is not none
  claim if has_future(viewpoint.now) and is_held_up(state, run.machine, viewpoint) {
    result.finish == finish_by_waiting(state, job, run, viewpoint)
  }

  machine = machine_of(state, run)
  presence = machine.presence else panic("a machine that has a job has checked in")
  expected = outlook(state, run.machine)
  resumes = if is_running(state, run, viewpoint) {
    some(viewpoint.now)
  } else {
    // If only a class is in the way, any time since its last check-in was the server's own outage.
    since = if presence.is_away(viewpoint) { presence.last_free } else { viewpoint.now }
    expected.expected_return(since, viewpoint.now)
  }

  from = resumes else return Stay { resumes: none, finish: none }
  work = forecast.work_to_continue(job, run, machine.hardware, expected)
  Stay { resumes, finish: work.finish(expected.schedule, from) }
}
