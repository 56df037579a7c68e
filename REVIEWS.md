# Reviews

## 2027-01-09, at d8a5ed0

Two bugs, neither of which loses uploaded work. Both were seen in scenes that run the real server
on a simulated clock. Times are campus times, from Monday 2027-03-01 at 12:00. Machines are
ordinary, in a room with no classes, and check in every minute, unless a case says otherwise.

### Bugs

**1. No upload is timed before an announced power cut that begins in a machine's habit.**

- Input: pc1, whose link carries 20,000 bytes a second, is silent from 13:00 to 17:00 on March 2 and
  9. A `power_cut` is entered for its room, from March 16 at 16:00 to March 17 at 12:00. On March 16
  at 09:00 it takes a job of 1,200 units of 60 seconds, with `checkpoint_bytes` 1000. That day it
  stays free, saves a unit a minute and uploads whenever it's told to, until the cut. At 16:10 pc2,
  in another room, checks in for the first time.
- Right answer: an upload that ends as the cut begins, at `upload_at` 15:58:59, and nothing lost.
  README.md says of a power cut that "machines upload before it", and the calendar's ticket that "an
  upload is timed to end as it begins". Without the two earlier silences, that's what happens.
- What it did: the last upload was at 12:58:59. At 15:50 the plan's `upload_at` was 16:28:51, inside
  the cut. The job moved to pc2 with `lost_units` 180, which is three hours' work. A cut that begins
  just as the habit ends, at 17:00, gets no upload either. One at 17:10 does.

**2. A restart of the server wipes out a silence that it had watched for hours.**

- Input: pc1 checks in at 12:00, and then not until 20:00, with `{}`, as after a network fault. The
  server is up, and pc2 checks in throughout. At 19:59 the server is killed and started at once, as
  someone who's mending the network might do.
- Right answer: pc1's `uptime_percent` is 50, as it is without the restart. NOTES.md excuses only
  "the time for which the server was stopped", and says that a network that's down counts against
  every machine behind it.
- What it did: `uptime_percent` was 100, so the forecasts know nothing of those eight hours.

### For the owner to decide

Each of these follows NOTES.md or README.md, and could hurt a user. I saw each one happen.

- **Should a lowered limit free machines sooner?** hana runs three ten-day jobs, has a fourth
  queued, and is limited to 1. She keeps all three machines, and is expected to until March 11. When
  one goes silent, a spare machine takes over that job, ahead of abel's queued one-hour job, so she
  gets a new machine while she's over her limit. These are the two open questions in NOTES.md.
- **Should habits outlast a long break?** A machine that's off from 18:00 to 08:00 for three weeks
  has that habit, and `uptime_percent` 100. After a two-week holiday, through which it does the
  same, it's thought quiet all week, with `uptime_percent` 45. The three weeks that are remembered
  include the holiday, so the habit has to be learned again.
- **Should a job fail when no machine is left to try it?** With two machines, both of which gave it
  up, it's still `queued` 30 days later, with no `problem`, and a retry gets 409 `not_failed`.
- **Should a job that can't upload use up a limit?** Under a limit of 1, one with `slow_link` still
  held back its researcher's other job after 30 days, while a machine stood idle.
- **Should `expected_finish` count the unit that's under way?** A job of one 20-hour unit is given
  at 12:00, in a room with a class on Tuesday at 10:00, and is expected on Tuesday at 08:01. At
  15:00, with no interruption, it's expected a whole day later.
- **Should a machine that has the result be allowed to upload it after a move?** It gets 409, and
  all 600 units are reported lost, though the new machine has done none.
- **Is the wait after a give-up enough?** Three broken machines failed 12 of a researcher's 30 jobs
  in 12 hours.
- **Should lost work be so easy to overstate?** A check-in of 4 units that arrives after one of 5
  adds a lost unit. A machine enrolled under a retired one's name added 500 to a run that did none.

### What I tried, and found right

On the built server:
- Odd limits, dates, titles, ids, run numbers and paging, a room that's listed twice in an entry,
  and 80 mixes of the largest and smallest jobs, speeds and links. Nothing panicked.
- Strangers on the routes for jobs and limits, and repeats with an `idempotency-key`.
- Uploads that are cut short, partial or encoded, a stored checkpoint that's altered or cut short
  (503), and a second server on the same data (refused).
- 40 machines racing for three limited researchers' 450 jobs, through 15 kills. No limit was seen
  exceeded, no acknowledged upload was lost, and each file matched its count.
- 500 slow uploads at once for one researcher, with check-ins meanwhile.
- A full calendar and timetable, and 1,000 interruptions for each waiting job's machine, which a
  scratch build put in the data. Weighing 1,000 moves took 0.3 s. With 500 jobs waiting, 500 idle
  machines all checked in within 22 s, on 4 cores.

I didn't try opening an older build's data.
