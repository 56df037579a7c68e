// Whether a machine is there, going by its check-ins.
import ./forecast_spec { as_seen_by_server }
import ./history { patience }
import ./pattern { Span }
import ./plan { CheckIn }

// The time of a request, and of the server's start.
pub data Times { now: Moment, up_since: Moment }

// If the clock has been set back to before the event, that's no reason to wait.
fn has_just_happened(event: Moment, now: Moment) -> Bool { event <= now <= event + patience }

pub fn Times.has_just_started(self) -> Bool { has_just_happened(@up_since, @now) }

// What machines are judged by. Just after an outage, they've had no chance to check in yet, so none
// of them counts as silent.
pub data Viewpoint { now: Moment, excuses_silence: Bool }

// Returns the server's own viewpoint, which reports go by.
pub fn Times.viewpoint(self) -> Viewpoint {
  claim result == as_seen_by_server(self)

  Viewpoint { now: @now, excuses_silence: @has_just_started() }
}

pub data Presence {
  last_seen: Moment,
  // An absence counts from here. It's the last time that nobody was using the machine, or when it
  // was first heard or came back, if someone has been at it ever since.
  last_free: Moment,
  is_in_use: Bool,
  back_at: Moment? = none,  // the last check-in that ended a silence
}

pub fn Presence.new(sent: CheckIn, now: Moment) -> Presence {
  Presence { last_seen: now, last_free: now, is_in_use: sent.in_use }
}

pub fn Presence.is_silent(self, viewpoint: Viewpoint) -> Bool {
  viewpoint.now - @last_seen > patience and not viewpoint.excuses_silence
}

// Returns whether something that isn't on the timetable is keeping the machine from work.
pub fn Presence.is_away(self, viewpoint: Viewpoint) -> Bool { @is_in_use or @is_silent(viewpoint) }

// Returns when its latest silence ended, supposing that it checks in now.
fn Presence.latest_return(self, now: Moment) -> Moment? {
  if now - @last_seen > patience { now } else { @back_at }
}

// Returns how to judge other machines, when this one checks in and may take a job from them.
// Whatever cut it off may have cut them off too, so they get as long to follow it back as they
// would after the server's start.
pub fn Presence.viewpoint(self, times: Times) -> Viewpoint {
  is_just_back = @latest_return(times.now) is some(back) and has_just_happened(back, times.now)
  Viewpoint { now: times.now, excuses_silence: is_just_back or times.has_just_started() }
}

// Returns the absence that this check-in ends, if there was one. `watched_until` is the State's,
// and shows a silence that was seen before the server last stopped.
pub fn Presence.check_in(edit self, sent: CheckIn, times: Times, watched_until: Moment) -> Span? {
  was_away = @is_away(times.viewpoint()) or sent.restarted or watched_until - @last_seen > patience
  ends_silence = was_away and times.now - @last_seen > patience

  // It's taken to have stayed free for as long as the server was stopped.
  if not was_away and times.up_since <= times.now { @last_free = max(@last_free, times.up_since) }

  absence = Span { start: @last_free, end: times.now }
  @back_at = @latest_return(times.now)
  @last_seen = times.now
  @is_in_use = sent.in_use

  // A student who's there when a silence ends begins an absence of their own.
  if sent.in_use and not ends_silence { return none }

  @last_free = times.now
  if was_away { absence } else { none }
}
