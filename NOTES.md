# Notes

## Open questions

None.

## Rules that must always hold

1. No run is planned into a dated class, whatever holiday overlaps it, or into a weekly class that
   no holiday cancels.
2. My job moves only when restarting from its uploaded progress is expected to finish sooner than
   waiting for its machine, with both rooms' calendars counted.
3. My uploaded progress never goes backward.
4. Each unit of my job counts once toward its completion, however many machines worked on it.
5. When work is lost, I'm told how much.
6. Only the machine that has my job can change its progress, and no other researcher can see it. A
   machine that had it before can only add to the work that it lost.
7. An empty file never replaces a checkpoint that has something in it.
8. Retrying my job loses no uploaded progress, counts no unit twice and hides no lost work.
9. No researcher is given more machines than their limit allows: the number that they have never
   goes up to more than it.
10. One researcher's limit never makes a machine pass over another's job.
11. A machine that's working as an announced power cut nears is told to upload before it, if there's
    time, whatever its habits.
12. A free machine gets the oldest job that it can run, even on the check-in that ends its absence.
13. Staying away changes nothing that's been learned of a machine, until the absence ends.

## Other rules

Giving out jobs
- The oldest job that a machine can run goes first. Researchers don't take turns, but a machine
  passes over the queued jobs of one whose limit is used up. Those keep their places.
- A check-in that ends an absence gets its job, queued or by a move, by all that's known of the
  machine once that absence has ended.
- A researcher's limit counts their `running` and `waiting` jobs. A change to it applies at once to
  their queued jobs, and ends no run, even if it's lowered. A move adds no machine, so no limit
  stops one, even while its researcher is over theirs.
- A free machine gets a job only in a usually quiet stretch with room for the download and one unit,
  and only if it's expected to finish within 100 years. A job that suits no machine stays queued.
- A machine keeps running the job that it has in a usually busy time, if it's free in fact.
- A timetable is the same every week, in East Africa Time on the 24-hour clock (08:00 is "two in the
  morning" by the Ethiopian count). Exams, holidays and announced power cuts go in the calendar.
- A plan reaches a week ahead at most. A changed timetable or calendar shows in reports at once, and
  reaches a machine at its next check-in. It ends no run by itself.
- A machine that gave a job up isn't given it again. The third to give it up makes it `failed`.
  After a retry, earlier give-ups count for neither.
- For an hour after a machine gives up a job, it's given none of that researcher's jobs, whether
  queued or by a move. It still takes other researchers'. Removing or retrying the job that it gave
  up ends the wait from that give-up, and enrolling the machine again under the same name doesn't.
- There's no wait while the clock is an hour or more before the give-up, or for a give-up that an
  older build recorded, which has no time.

The calendar
- A dated class is a class like a weekly one. A holiday cancels weekly classes for just the time
  that it covers, and never a dated class or a power cut.
- In a holiday, the time of a cancelled weekly class is quiet even if a machine's habit covers it.
  Habits hold at all other times.
- An announced power cut is usually busy time. It isn't a class, and doesn't shorten `stop_at`.
- Quiet time goes by the real dates, however far ahead, and by the usual week outside them. That's
  so for giving out jobs, moves, upload times and reports, but `slow_link` goes by the usual week
  alone.
- As in a timetable, `24:00` is the end of a day. A null `rooms` is the same as leaving it out.
- An entry that has several faults gets 400 first, then `unknown_room`, and then `calendar_full`.

Waiting or moving
- A move is weighed whenever a free machine with no job checks in, so it's the first machine that
  beats waiting which gets the job, and not the best. A tie means waiting.
- A job never moves from a machine that's free and checking in, however slow that is.
- A machine is silent after three minutes without a check-in, except in the three minutes after the
  server starts. In those, one that's in class is expected back when the class ends, unless it was
  last in use.
- A machine that has itself been silent for over three minutes allows the others those same three
  minutes before it takes a job from them, since one cut may have stopped them all. It may take a
  newer job meanwhile.
- One that left for a class or a usual interruption is expected when that ends, and one that has
  been away for up to three minutes is expected at once. Otherwise it's expected after the median of
  its past absences that were longer than this one. If none was, it's expected to stay away as long
  again, and at least 30 minutes. Only usually quiet time is counted, in the past and to come. For
  the absence that's going on now, that includes a holiday's.
- A forecast fits whole units and whole transfers into usual quiet stretches, and slows the work by
  the share of that time which the machine has been losing.
- If a machine is retired or gives up, there's nothing to wait for, and its job is queued again.

Learning
- A time of the week is usually busy, to five minutes, if the machine was silent or in use then in
  two of the last three weeks. The latest 1,000 interruptions are remembered.
- A machine's habits, `uptime_percent` and past absences are those of when it was last known to be
  free, in reports and moves alike. So they stay as they were while it's silent or in use, even in
  the first three minutes, and are brought up to date when the absence ends. The timetable and the
  calendar apply as they stand.
- Time that any entry in the calendar covers teaches nothing about its rooms' machines. It forms no
  habit, and adds neither to the time that they were watched, nor to a past absence's length. The
  rest of such an absence counts as one absence, if it's over three minutes, even where it runs from
  a dated class straight into a weekly one. This goes by the calendar as it stands, so an entry can
  be added or deleted afterward.
- A check-in that ends a silence ends that absence, even if it says `in_use`, and so does one that
  ends an outage of the server's that counts against the machine. The student's time is a new
  absence from then, in forecasts too. A restart with no silence doesn't split a student's time.
- An absence that begins with a weekly class counts from the end of the class. One of over three
  days forms no habit. The time for which the server was stopped counts only against a machine that
  says it restarted, was silent or in use before then, or is still silent three minutes after. Its
  whole absence then counts, however many restarts fall in it. A network that's down counts against
  every machine behind it.
- If the clock is set back, a machine's interruptions after that time may be forgotten.

Uploads
- A transfer is allowed a minute, plus a quarter more than the link should need for the latest
  checkpoint, or for the researcher's estimate until there is one.
- Uploads are √(2 × that time × the time between unexpected interruptions) apart, with one timed to
  end as the quiet stretch does. A result goes at once, if it can be done before the next class.
- An upload is also timed to end as each announced power cut begins, even in a usually busy time or
  just as one ends. None but a result is planned to run into the start of one.
- A minute's stall ends a transfer, and an upload then has to start again from its first byte.
- A machine can't upload once its job has moved, even if it has the result. Its extra work is lost.
- An upload that isn't ahead of the last gets 409, even if it's a retry of one that was saved,
  unless it repeats that one's `idempotency-key`. One that arrives during a class is accepted.
- An empty upload gets 400 `empty`, whatever its `sha256`, unless the job was submitted with
  `checkpoint_bytes` 0 and any stored checkpoint is empty too. Otherwise a wrong or blank `sha256`
  gets 400 `damaged`. Neither changes anything. A wrong run or count of units is refused first.
- A job that can't upload keeps its machine, and its `problem` changes no status, plan or move. Only
  a 403 makes it `no_room`, and not a 503 for a researcher's uploads that are still under way.
- Lost work is what a machine had saved but not uploaded when its run ended, and whatever vanished
  from its own disk. It goes up if the machine later says that it had got further.
- A machine that's enrolled under a retired one's name can add to the old one's lost work, truly or
  not, but can't upload to its runs. Enrolling again is the only way to get a new key or room.
- Check-ins aren't numbered, so one that's overtaken is taken for a disk that went back.
- What a machine says of a run that was never its own is ignored.

Limits
- A name has up to 64 lower-case letters, digits, `-` and `_`. A room has up to 200 classes, and a
  class can't cross midnight.
- The calendar has up to 200 entries. An entry's times are within 730 days of when it's put, and it
  stays until it's deleted.
- A job has up to 1,000,000 units of up to a day each, a title of 200 bytes, a command of 4,000 and
  a checkpoint of 1 GiB. A researcher has up to 1,000 jobs and 100 GiB of checkpoints.
- The reason for giving a job up has up to 1,000 bytes.
