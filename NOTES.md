# Notes

## Open questions

None.

## Rules that must always hold

1. No run is planned into a dated class, whatever holiday overlaps it, or into a weekly class that
   no holiday cancels.
2. My job moves only when restarting from its uploaded progress is expected to finish sooner than
   waiting for its machine, with both rooms' calendars counted.
3. My uploaded progress never goes backward, and an empty file never replaces a checkpoint that has
   something in it.
4. Each unit of my job counts once toward its completion, however many machines worked on it.
5. When work is lost, I'm told how much.
6. Only the machine that has my job can change its progress, and no other researcher can see it. A
   machine that had it before can only add to the work that it lost.
7. Retrying my job loses no uploaded progress, counts no unit twice and hides no lost work.
8. The number of machines that a researcher has never goes up to more than their limit, and one
   researcher's limit never makes a machine pass over another's job.
9. A machine that's working as an announced power cut nears is told to upload before it, if there's
   time, whatever its habits. That upload is timed to end as the cut begins, and none but a result
   is planned to run into the start of a cut.
10. A free machine gets the oldest job that it can run, whether queued or by a move. On a check-in
    that ends its absence, that goes by all that's known of it once the absence has ended.
11. Staying away changes nothing that's been learned of a machine. From the first minute of an
    absence until it ends, its habits, `uptime_percent` and past absences are those of when it was
    last free, under the timetable and the calendar as they stand.

## Other rules

These are the ones that neither SPEC.md nor README.md gives.

Giving out jobs
- A free machine gets a job only in a usually quiet stretch with room for the download and one unit,
  and only if it's expected to finish within 100 years. A job that suits no machine stays queued.
- A machine keeps running the job that it has in a usually busy time, if it's free in fact. An
  announced power cut is such a time, so it doesn't shorten `stop_at`.
- A plan reaches a week ahead at most. A changed timetable or calendar shows in reports at once, and
  reaches a machine at its next check-in.
- A machine that gave a job up isn't given it again, so a job that fewer than three machines can try
  stays `queued`. After a retry, earlier give-ups no longer count.
- The hour's wait after a give-up applies to moves too. Removing or retrying that job ends it, and
  enrolling the machine again doesn't. There's no wait while the clock is an hour or more before the
  give-up, or for one that an older build recorded with no time.

Waiting or moving
- A move is weighed whenever a free machine with no job checks in, so it's the first machine that
  beats waiting which gets the job, and not the best. A tie means waiting.
- A machine is silent after three minutes without a check-in, except in the three minutes after the
  server starts. In those, one that's in class is expected back when the class ends, unless it was
  last in use.
- A machine that has itself been silent for over three minutes allows the others those same three
  minutes before it takes a job from them, since one cut may have stopped them all. It may take a
  newer job meanwhile.
- One that left for a class or a usual interruption is expected when that ends, and one that has
  been away for up to three minutes is expected at once. Otherwise it's expected after the median of
  its past absences that were longer than this one. If none was, it's expected to stay away as long
  again, and at least 30 minutes. Only usually quiet time is counted, in the past and to come. For
  the absence that's going on now, that includes a holiday's.
- A forecast fits whole units and whole transfers into usual quiet stretches, and slows the work by
  the share of that time which the machine has been losing. A unit that's under way counts as not
  begun.

Learning
- A time of the week is usually busy, to five minutes, if the machine was silent or in use then in
  two of the last three weeks. The latest 1,000 interruptions are remembered.
- An absence that begins with a weekly class counts from the end of the class. One of over three
  days forms no habit, but still counts toward when the machine is expected back.
- What the calendar's entries leave of an absence counts as one absence, if it's over three minutes,
  even where it runs from a dated class straight into a weekly one. Deleting an entry makes its time
  count again.
- A check-in that ends a silence ends that absence, even if it says `in_use`, and so does one that
  ends an outage of the server's that counts against the machine. The student's time is a new
  absence from then. A restart with no silence doesn't split a student's time.
- The time for which the server was stopped counts only against a machine that says it restarted,
  was silent or in use before then, or is still silent three minutes after. Its whole absence then
  counts, however many restarts fall in it. A network that's down counts against every machine
  behind it.
- If the clock is set back, a machine's interruptions after that time may be forgotten.

Uploads
- A transfer is allowed a minute, plus a quarter more than the link should need for the latest
  checkpoint, or for the researcher's estimate until there is one.
- Uploads are √(2 × that time × the time between unexpected interruptions) apart, with one timed to
  end as the quiet stretch does. A result goes at once, if it can be done before the next class.
- A minute's stall ends a transfer, and an upload then has to start again from its first byte.
- A machine can't upload once its job has moved, even if it has the result. Its extra work is lost.
- An upload that isn't ahead of the last gets 409, even if it's a retry of one that was saved,
  unless it repeats that one's `idempotency-key`. One that arrives during a class is accepted.
- An empty upload gets 400 `empty`, whatever its `sha256`, unless the job was submitted with
  `checkpoint_bytes` 0 and any stored checkpoint is empty too. Otherwise a wrong or blank `sha256`
  gets 400 `damaged`. Neither changes anything. A wrong run or count of units is refused first.
- Only a 403 makes a job `no_room`, and not a 503 for its researcher's uploads that are under way.
- Lost work is what a machine had saved but not uploaded when its run ended, and whatever vanished
  from its own disk. It goes up if the machine later says that it had got further. What a machine
  says of a run that was never its own is ignored.
- A machine that's enrolled under a retired one's name can add to the old one's lost work, truly or
  not, but can't upload to its runs. Enrolling again is the only way to get a new key or room.

What may be sent
- A name has up to 64 lower-case letters, digits, `-` and `_`. A room has up to 200 classes, and a
  class can't cross midnight. In a class or an entry, `24:00` is the end of a day.
- An entry's null `rooms` is the same as leaving it out. One that has several faults gets 400 first,
  then `unknown_room`, and then `calendar_full`.
- A job has up to 1,000,000 units of up to a day each, a title of 200 bytes, a command of 4,000 and
  a checkpoint of 1 GiB. A researcher has up to 100 GiB of checkpoints.
- The reason for giving a job up has up to 1,000 bytes, and a page of a list has 1 to 200 items.
