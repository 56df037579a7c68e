# Borrowing the Computer Room

A job server for idle classroom computers. Researchers submit jobs, and machines claim them between
classes, save progress on their own disks, and now and then upload it over a slow link. The server
learns when each machine is usually quiet and tells it when to upload. When a machine disappears,
the server waits for it unless another would finish sooner, and reports the work that's lost.

This is only the server. The program on each computer, which runs the commands, is yours to write
(see "What a machine does").

## Running it

Build it with `stet build`, and start it with a long token for each administrator:

    ADMIN_TOKENS=registrar:choose-a-long-random-token tmp/main

It listens on `HOST`:`PORT` (127.0.0.1:8080) and keeps its data in the folder `DATA` (data). Set
`HOSTS` to the names that it's called by, put TLS in front of it, and see that its clock is right
after a power cut, since every plan goes by it. In another shell:

    call() { key=$1 path=$2; shift 2; curl -s -H "authorization: Bearer $key" "127.0.0.1:8080$path" "$@"; }
    field() { sed "s/.*\"$1\":\"\([^\"]*\)\".*/\1/"; }
    admin=choose-a-long-random-token

    call $admin /rooms/lab -X PUT --json '{"classes":[{"day":"monday","starts":"08:00","ends":"10:00"}]}'
    pc=$(call $admin /machines --json '{"name":"pc1","room":"lab","hardware":{"link_bytes_per_second":20000}}' | field token)
    hana=$(call $admin /researchers --json '{"name":"hana"}' | field token)
    job=$(call $hana /jobs --json '{"title":"Teff yields","command":"simulate --teff","units":600,"seconds_per_unit":60,"checkpoint_bytes":5000000}' | field id)

    call $pc /check-in --json '{}'
    call $pc "/jobs/$job/runs/1/checkpoint?units=40" -X PUT --data-binary 'the state after 40 units'
    call $hana /jobs/$job
    call $hana /jobs/$job/checkpoint

A restart doesn't count against a machine that stays on, but one that was already silent when the
server stopped has its whole absence counted. A server that's killed or loses power can't know just
when it stopped, and takes that to be the last check-in that it had from any machine. So if a
machine wasn't yet silent then, its silence is forgotten, provided that it's back within three
minutes of the start and doesn't say that it restarted. That can happen when the whole network is
down, so stop the server with SIGTERM or Ctrl-C if you can.

## The API

A *job* is a row of *units* that are done in order. A *run* is one machine's turn at it. A
*checkpoint* is a file from which any machine can go on, and the one with every unit is the result.
Timetables and the calendar are in East Africa Time, and the times in other replies are in UTC.

| Caller | Route | What it does |
|-|-|-|
| Administrator | `PUT`, `GET /rooms/:name` | Sets or shows a weekly timetable |
| | `PUT`, `DELETE /calendar/:name` | Adds, replaces or deletes an exam, a holiday or a power cut (see "The calendar") |
| | `GET /calendar` | Lists its `entries` as they were sent, by `starts` and then `name` |
| | `POST /machines` | Enrolls a machine, and returns its `token`. `hardware.speed_percent` is 100 for an ordinary one |
| | `GET /machines`, `/machines/:name` | Shows each one's `condition`, and one's `quiet_stretches` in the next week |
| | `PUT /machines/:name/hardware` | Corrects its speed and its link |
| | `DELETE /machines/:name` | Retires it, and puts its job back in the queue |
| | `POST`, `GET /researchers` | Adds a researcher and returns their `token`, or lists them |
| | `POST /researchers/:name/key` | Replaces their token |
| | `PUT`, `GET /researchers/:name/limit` | Sets or shows how many machines they may have (see "Sharing the machines") |
| | `DELETE /researchers/:name` | Removes them, their jobs and their limit |
| Researcher | `POST /jobs` | Submits a job. `seconds_per_unit` is for an ordinary machine |
| Its owner, or an administrator | `GET /jobs`, `/jobs/:id` | Shows progress and lost work. One job's report adds its forecast, its runs and why each ended |
| | `GET /jobs/:id/checkpoint` | Downloads the latest checkpoint, or the result |
| | `DELETE /jobs/:id` | Stops the job, and deletes it and its checkpoint |
| | `POST /jobs/:id/retry` | Puts a `failed` job back in its old place in the queue, with its checkpoint, runs and lost work, and returns it as the list does. Any other job gets 409 `not_failed` |
| Machine | `POST /check-in` | Reports its state, and gets a plan |
| | `PUT /jobs/:id/runs/:run/checkpoint?units=N` | Uploads a checkpoint of the first N units. Add `&sha256=…` to have it checked |
| | `GET /jobs/:id/runs/:run/checkpoint` | Downloads the one to resume from |
| | `POST /jobs/:id/runs/:run/give-up` | Reports that the command failed, with a `reason` |
| Anyone | `GET /healthz` | Says that the server is up |

A job is `queued`, `running`, `waiting` for its machine, `finished` or `failed`. Lists of jobs and
machines take `limit`, and `from`, which is the last page's `next`. An error has a code in `error`.

A job whose machine can't upload it keeps that machine, and has a `problem` in the list and the
report. So does one that's held back by its researcher's limit. Other jobs have no such field.

- `no_room`: An upload was refused for its researcher's limit on checkpoints, so they should remove
  a job. It shows until one of its uploads is accepted, or the run ends.
- `slow_link`: Otherwise, its machine has usual quiet stretches, but each is shorter than the time
  allowed for one transfer. A stretch counts as a week at most. This goes by the usual week alone.
- `at_limit`: It's `queued`, and its researcher has all the machines that they may.

A job fails when three machines have given it up. For an hour after a machine gives one up, it's
given none of that researcher's jobs. The server can't tell a broken machine from a bad command, so
this only slows the damage: three broken machines still fail one of each researcher's jobs an hour,
until they're mended or retired.

### Sharing the machines

The oldest job goes first, so one researcher can fill the campus, unless you give them a limit:

    call $admin /researchers/hana/limit -X PUT --json '{"max_machines":2}'

That's a whole number from 1 to 1,000, and a null or `{}` lifts it. Nobody has one at first. The
reply has her `name`, any `max_machines`, and `machines`, which counts her `running` and `waiting`
jobs. While her limit is used up, machines pass over her queued jobs, which keep their places.

Lowering a limit takes no machine from her, since a job moves only to finish sooner. She comes
within it as her runs end, and until then `machines` is over `max_machines`. A waiting job of hers
can still move, as that swaps one machine for another.

### The calendar

Leave a room's timetable as it is in an ordinary week, and put the exceptions in the calendar:

    call $admin /calendar/exam -X PUT --json '{"kind":"class","starts":"2027-03-06T08:00","ends":"2027-03-06T12:00","rooms":["lab"]}'

An entry covers from `starts` until just before `ends`. Without `rooms`, it's for every room, even
one that's added later. Entries may overlap, and stay until they're deleted.

- `class` is an exam or an extra lesson. Machines stop for it, whatever holiday overlaps it.
- `holiday` cancels the weekly classes, for just the time that it covers. Their time is then quiet
  even on a machine that's usually in use through them. Its habits hold at all other times.
- `power_cut` is an announced one. Machines upload before it, whatever their habits, get no job in
  it, and are expected back when it ends. One that still has power goes on with its job.

Forecasts go by these dates, however far ahead. Nothing is learned about a machine from time that an
entry covers, even one that's added afterward, so keep an entry for three weeks after it ends.

Dates are Gregorian, and a time that's over 730 days from now gets 400. An unknown room gets 409
`unknown_room`, and a 201st entry gets 409 `calendar_full`.

### What a machine does

It checks in every minute, even during a transfer, and one check-in at a time:

    {"saved": {"job": "…", "run": 1, "units": 55}, "in_use": false, "restarted": false}

`saved` is what's on its disk, and leaving it out means that nothing is. `in_use` says that someone
is at the keyboard, and `restarted` that it has been off since its last check-in. The reply has the
server's `now`, and a `plan` whose `action` is one of these:

- `run`: Work on `command` from unit `resume_from`, after fetching the checkpoint if `download` is
  true. Stop by `stop_at`, even if the server can't be reached. From `upload_at`, even between
  check-ins, upload the newest save if it's ahead of the last upload, and go on computing meanwhile.
  If there's no `upload_at`, don't start one. If `job` or `run` is new, discard the old save.
  If they aren't, and its save has reached `resume_from` since it checked in, go on from that save
  and fetch nothing.
- `pause`: There's a class or a student. Stop, and keep the save.
- `idle`: It has no job. Stop, and discard any save.

After an upload is refused or cut off, it keeps its save and checks in for a new plan. A 403 means
that the researcher has no room for it, until they remove a job. The exception is 400 `empty`: a
power cut may have emptied that save, so the machine discards it before it checks in.

A download that gets 503 should be tried again, as its checkpoint may just have been replaced. That
goes for a researcher's too. A check-in that arrives after a later one can overstate lost work,
since it looks like a disk that went back.

## What's proved, and what's tested

The numbers are those of the rules in NOTES.md. All the proofs share these gaps:

- They go by what's on record. Finding who the caller is, reading a request (with its dates and
  times), storing the timetable, entry or limit that you sent, and sending the reply are only
  tested.
- They take the store's library and the server's clock on trust.
- The server takes a machine's word for how many units a save or a checkpoint has, and can't make it
  obey a plan.

Proved:

- **Classes (1).** Between a check-in and the `stop_at` of the plan that it gets, the room has no
  dated class, whatever holiday overlaps it, and no weekly class that a holiday doesn't cancel. A
  machine is told to run only a job that it holds, and never when it has said that it's in use.
  That a free machine does get work is only tested.
- **Moves (2).** A job leaves its machine only when it finishes, is removed or given up, the machine
  is retired, or it moves. It moves only if its machine is in class, in use or silent, and a restart
  is forecast to finish strictly sooner than waiting, or waiting would never finish. Each forecast
  goes by that machine's own link, speed, timetable, calendar and history, the units that it would
  go on from, and the size of the latest checkpoint. Silence is no reason to move in the three
  minutes after the server starts, or after the new machine ends a silence of its own. No machine is
  given a job unless it's forecast to have room to begin now, and to finish.

  That the forecasts are right is only tested. That covers noting when the server started and when a
  machine left and came back, learning its habits, finding its quiet stretches, expecting its return
  and fitting work into them. It's also only tested that no job is given in an announced power cut,
  and that a job does move when it should.
- **Uploads (3).** While a job exists, its count of uploaded units never goes down, and its
  checkpoint is replaced only when that count goes up. An empty file never replaces one that has
  something in it (7). That the checkpoint is the file which was sent, and which other uploads are
  refused as `empty` or `damaged`, is only tested.
- **Counting (4).** Each uploaded unit is credited to exactly one run, and no other unit is credited
  to any. A plan resumes from the save that's on record for its run, and a machine that has a job is
  never told that it's idle.
- **Lost work (5).** A check-in that succeeds records what the machine says is on its disk, even for
  a run that has ended. No later change drops a run, reopens it, or lowers the work on its record.
  A job's `uploaded_units`, `unsent_units` and `lost_units` add up to all of that work, and the last
  is exactly what's neither uploaded nor on the disk of the machine that has the job. Work that a
  machine never reports can't be counted.
- **Give-ups.** For an hour after the time that's on record for a give-up, that machine is given
  none of that researcher's jobs, queued or by a move, unless the job is removed or retried. That
  the right time is recorded, and that the wait does end, is only tested.
- **Retries (8).** Only a failed job is retried. Its checkpoint and every one of its runs stay just
  as they were, and all that's said above of uploads, counting and lost work holds across a retry.
  When a job counts as failed, and that a retried one is given out in its turn, is only tested.
- **Limits (9, 10).** The number of machines that a researcher has never goes up to more than their
  limit. It can stay above a limit that's been lowered, even through a move. Nobody else's limit
  makes the search for a machine's next job skip a queued job that it could run. It's only tested
  that a check-in searches from the oldest job and gives the one that it finds, that no limit stops
  a move, and when a job shows `at_limit`.
- **Announced cuts (11).** No upload but a result is timed to run into the start of the next cut.
  In the last three minutes in which an upload could begin and be over by then, one is always given
  a time, whatever the machine's habits, unless a class leaves no time or the cut is a week or more
  away. Finding the next cut, and putting that time in the plan, is only tested.
- **Absences (13).** A machine's habits, uptime and past absences are worked out from its recorded
  history, when it was last free, its timetable and its calendar, and not from the present time. A
  check-in that finds it still in use, with no silence since the last, changes neither of the first
  two. That nothing else changes them while it's away is only tested.
- **Who changes a job (6).** Only the machine that has a job uploads to it or gives it up. Only a
  run's own machine begins it, or changes its count of saved or vanished units. Anyone else can only
  end the run, by taking the job over or retiring the machine. A job's owner and description never
  change. A machine is known by its name, so one that's enrolled under a retired one's name can add
  to the old one's lost work.
- **Who sees a job (6).** A researcher's list has only their own jobs. Nobody else's job makes any
  difference to the report that they get, to which job a download, a retry or a removal finds, or
  to whether they get 404. That's for a given state of the machines, and says nothing of timing: a
  researcher can tell from a wait that the machines are busy. That each route goes through these
  checks is only tested.

Checked at every change: only its owner adds a job, only they or an administrator remove or
retry it, a machine has one job at a time, and a researcher stays within their number of jobs. Only
an administrator changes a researcher's limit, or the calendar, which stays within its 200 entries.

Only tested:

- Quiet stretches, learning and forecasts, each against a slow, plain model, with and without a
  calendar, and upload times, by examples, by asking again when they come, and among drawn habits
  and cuts.
- On a simulated campus with power cuts, students, wiped disks, unequal links and a growing
  calendar, every choice to give, move or leave a job matches a plain planner's. Every unit that a
  machine worked ends up either credited or reported as lost.
- Which job a machine gets on the check-in that ends its absence (12), against the plain planner.
- Which silences count through kills, power losses and clean stops, against plain books.
- Which calendar entries are refused, and how they're listed.
- A job's report, through the real server, against plain books, with late and out-of-turn calls.
- Which job a machine gets after give-ups, removals, retries and changes of limit, against plain
  books.
- Which limits are refused, and that one outlasts a restart and a new key, but not its researcher.
- Who may call what, and that a job leaves no trace in the replies to another researcher, or to a
  machine that's busy with another job.
- Races between machines, the order in which they come back from a cut, and uploads through moves,
  crashes and disk faults.
- A researcher's limit on checkpoints, with 10 kB in place of 100 GiB, and when a job has each
  `problem`.
- The built server with 1,000 machines, 1,000 jobs, 1,000 give-ups, a full calendar and a 1 GiB
  checkpoint. A check-in that weighs a move for every job takes under a second. With ten researchers
  at their limits and 10,000 jobs between them, every machine can still check in each minute.
