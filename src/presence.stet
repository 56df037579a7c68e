// Whether a machine is there, going by its check-ins.
import ./forecast_spec { as_seen_by_server }
import ./history { patience }
import ./pattern { Span }
import ./plan { CheckIn }

// The time of a request, and of the server's start.
pub data Times { now: Moment, up_since: Moment }

// If the clock has been set back to before the event, that's no reason to wait.
fn has_just_happened(event: Moment, now: Moment) -> Bool { event <= now <= event + patience }

pub fn Times.has_just_started(self) -> Bool { has_just_happened(@up_since, @now) }

// What machines are judged by. Just after an outage, they've had no chance to check in yet, so none
// of them counts as silent.
pub data Viewpoint { now: Moment, excuses_silence: Bool }

// Returns the server's own viewpoint, which reports go by.
pub fn Times.viewpoint(self) -> Viewpoint {
  claim result == as_seen_by_server(self)

  Viewpoint { now: @now, excuses_silence: @has_just_started() }
}

pub data Presence {
  last_seen: Moment,
  // An absence counts from here. It's the last time that nobody was using the machine, or when it
  // was first heard or came back, if someone has been at it ever since.
  last_free: Moment,
  is_in_use: Bool,
  back_at: Moment? = none,  // its last check-in that was overdue, whatever the reason
}

pub fn Presence.new(sent: CheckIn, now: Moment) -> Presence {
  Presence { last_seen: now, last_free: now, is_in_use: sent.in_use }
}

// Returns whether its next check-in is overdue, which may be for the server's own outage.
pub fn Presence.is_overdue_at(self, moment: Moment) -> Bool { moment - @last_seen > patience }

pub fn Presence.is_silent(self, viewpoint: Viewpoint) -> Bool {
  @is_overdue_at(viewpoint.now) and not viewpoint.excuses_silence
}

// Returns whether something that isn't on the timetable is keeping the machine from work.
pub fn Presence.is_away(self, viewpoint: Viewpoint) -> Bool { @is_in_use or @is_silent(viewpoint) }

// Returns how to judge other machines, when this one checks in and may take a job from them.
// Whatever cut it off may have cut them off too, so they get as long to follow it back as they
// would after the server's start.
pub fn Presence.viewpoint(self, times: Times) -> Viewpoint {
  is_just_back =
    @is_overdue_at(times.now) or (@back_at is some(back) and has_just_happened(back, times.now))
  Viewpoint { now: times.now, excuses_silence: is_just_back or times.has_just_started() }
}

// What a machine was doing between two of its check-ins.
type Gap =
  | free          // Nothing shows that it was away, though the server may have been.
  | interruption  // It was in use or it restarted, but it has checked in on time.
  | silence       // It's overdue, and that counts against it.

// A machine that's overdue, but that the server hasn't seen silent, was cut off by the server's own
// outage. That's held against it only if it was in use or off anyway.
fn Presence.gap_before(self, sent: CheckIn, now: Moment, was_seen_silent: Bool) -> Gap {
  if was_seen_silent { return :silence }
  if not @is_in_use and not sent.restarted { return :free }
  if @is_overdue_at(now) { :silence } else { :interruption }
}

// Returns the absence that this check-in ends, if there was one.
pub fn Presence.check_in(edit self, sent: CheckIn, times: Times, was_seen_silent: Bool) -> Span? {
  now = times.now
  var ended: Span? = none
  match (@gap_before(sent, now, was_seen_silent), sent.in_use) {
    (:free, false) => @last_free = now
    // A student has come. It's taken to have stayed free for as long as the server was stopped.
    (:free, true) => if times.up_since <= now { @last_free = max(@last_free, times.up_since) }
    // The same absence goes on.
    (:interruption, true) => {}
    // A student who's there when a silence ends begins an absence of their own.
    (:interruption, false) | (:silence, _) => {
      ended = Span { start: @last_free, end: now }
      @last_free = now
    }
  }

  if @is_overdue_at(now) { @back_at = now }
  @last_seen = now
  @is_in_use = sent.in_use
  ended
}
