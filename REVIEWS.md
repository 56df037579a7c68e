# Reviews

## 2027-01-09, at d8a5ed0

Two bugs, neither of which loses uploaded work. Both were seen in scenes that run the real server
on a simulated clock. Times are campus times, from Monday 2027-03-01 at 12:00. Machines are
ordinary, in a room with no classes, and check in every minute, unless a case says otherwise.

### Bugs

**1. No upload is timed before an announced power cut that begins in a machine's habit.**

- Input: pc1, whose link carries 20,000 bytes a second, is silent from 13:00 to 17:00 on March 2 and
  9. A `power_cut` is entered for its room, from March 16 at 16:00 to March 17 at 12:00. On March 16
  at 09:00 it takes a job of 1,200 units of 60 seconds, with `checkpoint_bytes` 1000. That day it
  stays free, saves a unit a minute and uploads whenever it's told to, until the cut. At 16:10 pc2,
  in another room, checks in for the first time.
- Right answer: an upload that ends as the cut begins, at `upload_at` 15:58:59, and nothing lost.
  README.md says of a power cut that "machines upload before it", and the calendar's ticket that "an
  upload is timed to end as it begins". Without the two earlier silences, that's what happens.
- What it did: the last upload was at 12:58:59. At 15:50 the plan's `upload_at` was 16:28:51, inside
  the cut. The job moved to pc2 with `lost_units` 180, which is three hours' work. A cut that begins
  just as the habit ends, at 17:00, gets no upload either. One at 17:10 does.

**2. A restart of the server wipes out a silence that it had watched for hours.**

- Input: pc1 checks in at 12:00, and then not until 20:00, with `{}`, as after a network fault. The
  server is up, and pc2 checks in throughout. At 19:59 the server is killed and started at once, as
  someone who's mending the network might do.
- Right answer: pc1's `uptime_percent` is 50, as it is without the restart. NOTES.md excuses only
  "the time for which the server was stopped", and says that a network that's down counts against
  every machine behind it.
- What it did: `uptime_percent` was 100, so the forecasts know nothing of those eight hours.

### For the owner to decide

Each of these follows NOTES.md or README.md, and could hurt a user. I saw each one happen.

- **Should a lowered limit free machines sooner?** hana runs three ten-day jobs, has a fourth
  queued, and is limited to 1. She keeps all three machines, and is expected to until March 11. When
  one goes silent, a spare machine takes over that job, ahead of abel's queued one-hour job, so she
  gets a new machine while she's over her limit. These are the two open questions in NOTES.md.
- **Should habits outlast a long break?** A machine that's off from 18:00 to 08:00 for three weeks
  has that habit, and `uptime_percent` 100. After a two-week holiday, through which it does the
  same, it's thought quiet all week, with `uptime_percent` 45. The three weeks that are remembered
  include the holiday, so the habit has to be learned again.
- **Should a job fail when no machine is left to try it?** With two machines, both of which gave it
  up, it's still `queued` 30 days later, with no `problem`, and a retry gets 409 `not_failed`.
- **Should a job that can't upload use up a limit?** Under a limit of 1, one with `slow_link` still
  held back its researcher's other job after 30 days, while a machine stood idle.
- **Should `expected_finish` count the unit that's under way?** A job of one 20-hour unit is given
  at 12:00, in a room with a class on Tuesday at 10:00, and is expected on Tuesday at 08:01. At
  15:00, with no interruption, it's expected a whole day later.
- **Should a machine that has the result be allowed to upload it after a move?** It gets 409, and
  all 600 units are reported lost, though the new machine has done none.
- **Is the wait after a give-up enough?** Three broken machines failed 12 of a researcher's 30 jobs
  in 12 hours.
- **Should lost work be so easy to overstate?** A check-in of 4 units that arrives after one of 5
  adds a lost unit. A machine enrolled under a retired one's name added 500 to a run that did none.

### What I tried, and found right

On the built server:
- Odd limits, dates, titles, ids, run numbers and paging, a room that's listed twice in an entry,
  and 80 mixes of the largest and smallest jobs, speeds and links. Nothing panicked.
- Strangers on the routes for jobs and limits, and repeats with an `idempotency-key`.
- Uploads that are cut short, partial or encoded, a stored checkpoint that's altered or cut short
  (503), and a second server on the same data (refused).
- 40 machines racing for three limited researchers' 450 jobs, through 15 kills. No limit was seen
  exceeded, no acknowledged upload was lost, and each file matched its count.
- 500 slow uploads at once for one researcher, with check-ins meanwhile.
- A full calendar and timetable, and 1,000 interruptions for each waiting job's machine, which a
  scratch build put in the data. Weighing 1,000 moves took 0.3 s. With 500 jobs waiting, 500 idle
  machines all checked in within 22 s, on 4 cores.

I didn't try opening an older build's data.

## 2027-01-09, a second review, at b5db54e

Two more bugs, both in the forecast that decides between waiting and moving. The code hasn't changed
since the review above, so its two are still open. These were seen in the same kind of scene, with
the same start and times. Links carry 20,000 bytes a second, and a job has units of 60 seconds and
`checkpoint_bytes` 1000. Where a machine has no job, it checked in every three minutes.

### Bugs

**1. A machine that leaves for its usual interruption is treated as overdue, and loses its job, if
that interruption was skipped or was a holiday last week.**

- Input: pc1 is silent from 13:00 to 17:00 on March 2 and 9, and not on March 16. On March 23 at
  09:00 it takes a job of 1,200 units. It saves one a minute, uploads when it's told to, and goes
  silent at 13:00. At that time its `quiet_stretches` begin at 17:00, so the habit is known. At
  16:30 pc2, whose `speed_percent` is 90, checks in for the first time.
- Right answer: `machine_expected_back` stays at 17:00, the job is expected on March 24 at 09:01:01,
  and pc2 gets `idle`. NOTES.md says that a machine which left for "a usual interruption is expected
  when that ends", and this time was silent in two of the last three weeks. That's what happens if
  pc1 was silent on March 16 too.
- What it did: `machine_expected_back` was 17:30 at 13:05, 18:00 at 14:00, and 20:30 at 16:30. The
  job moved to pc2, to finish on March 24 at 10:20:55, which is 80 minutes later than by waiting.
  It's the same if pc1 was silent on all three days and March 16 is a `holiday`, so an ordinary
  public holiday is enough to cause it.

**2. A machine's uptime goes up while it's dead, so its job waits days too long for it.**

- Input: pc1 checks in at 12:00, and then not until 20:00, so its `uptime_percent` is 50. At 20:00
  it takes a job of 6,000 units, which is expected on March 10 at 04:01. Then it stays silent. From
  20:00 on, pc2 is free, with `speed_percent` 48, and would need 208 hours against pc1's 200.
- Right answer: silence doesn't raise `uptime_percent` or bring `expected_finish` forward. NOTES.md
  says that a forecast slows the work by the share of quiet time "which the machine has been
  losing". Even at an unchanged 50, the job would move after about eight and a half hours.
- What it did: `uptime_percent` was 72 after 12 silent hours, 88 after 48 and 91 after 71. If pc1
  checks in then, it drops to 10. After 12 hours, `expected_finish` was March 8 at 14:54, which is
  37 hours sooner than while pc1 was alive. pc2 got `idle` for 102 hours, until March 6 at 02:00.

### For the owner to decide

I saw each of these happen.

- **Should a repair set how long the next absence is expected to last?** pc1 is away for ten days,
  comes back and takes a job. When a student has been at it for four minutes, it's expected back in
  ten days, so the job moves and 21 units are lost. That's the median that NOTES.md asks for, though
  the same repair is too long to form a habit.
- **Should the server recover from a clock that was ahead?** README.md only says to keep it right.
  pc1 takes a job while the clock is 30 days ahead, and it's then corrected. After a week of silence
  pc1 is still `free`, its job is `running`, and a spare machine gets `idle`. In a room with no
  classes, its plans have no `upload_at`, even with 9,000 units unsent.
- **Should the largest queue be able to crowd out check-ins?** There are 200 calendar entries, and
  9,000 queued jobs whose 1 GiB checkpoints fit no machine's link between classes. An idle machine's
  check-in then takes 0.5 s. With 1,000 of them checking in each minute, on 4 cores, 74% got 503,
  and a working machine waited up to 30 s and got one too. With 3,000 jobs and 50 entries, a
  check-in takes 0.05 s.
- **Should README.md name `STET_BEHIND_PROXY` where it says to put TLS in front?** Without it, a
  download that was read steadily at 1,580 bytes a second over loopback, as a TLS tunnel on the same
  computer might, was cut off as stalled within two minutes. With it, or at 5,000, it wasn't.

### What I tried, and found right

On the built server:
- Data from four older builds (7e87bc9, 3b5a209, 3fd8841 and 1b58a0a), stopped and killed, with
  failed, finished, moved and retired runs. Reports and checkpoints were the same afterward, and
  limits and retries worked on them. Going back to the older build was refused, and lost nothing.
- The same checkpoint for two researchers, one of whom removes it, and one that's replaced during a
  download. A download that's resumed after a replacement gets the whole new file.
- An upload that trickles for nearly five minutes, one `idempotency-key` for different uploads, a
  repeated enrollment, and a data folder that's reached through a link.
- Misspelled fields, such as `max_machine` and `room`, an empty body for a limit, and times with
  signs or other digits. Each gets 400, so a typo lifts no limit and cancels no other room's class.

I didn't try a full disk or restoring a backup.
