# Borrowing the Computer Room

This server lets a university's researchers run long jobs on its classroom computers, between
classes and power cuts. A machine claims a job, saves its progress on its own disk, and now and then
uploads it over a slow link. The server learns when each machine is usually quiet and tells it when
to upload. When a machine disappears, the server waits for it unless another would finish sooner,
and reports the work that's lost.

This is only the server. The program on each computer, which runs the commands, is yours to write
(see "What a machine does").

## Running it

Build it with `stet build`, and start it with a long token for each administrator:

    ADMIN_TOKENS=registrar:choose-a-long-random-token tmp/main

It prints `ready 8080`. The commands below take one job from start to finish, with curl 7.82 or
later playing everyone's part. Run them in another shell, while the server has no other data. Each
line that begins with `#>` is what the command above it prints, and `…` stands for what's left out.

```sh
call() { key=$1 route=$2; shift 2; curl -s -w '\n' -H "authorization: Bearer $key" "127.0.0.1:8080$route" "$@"; }
field() { sed "s/.*\"$1\":\"\([^\"]*\)\".*/\1/"; }
admin=choose-a-long-random-token

# An administrator adds a room, a machine and a researcher. The room has no classes yet.
call $admin /rooms/lab -X PUT --json '{"classes":[]}'
#> {"classes":[]}
pc=$(call $admin /machines --json '{"name":"pc1","room":"lab","hardware":{"link_bytes_per_second":20000}}' | field token)
hana=$(call $admin /researchers --json '{"name":"hana"}' | field token)

# Hana submits a job of 600 units, which take a minute each.
job=$(call $hana /jobs --json '{"title":"Teff yields","command":"simulate --teff","units":600,"seconds_per_unit":60,"checkpoint_bytes":5000000}' | field id)

# The machine checks in, and is told to run it, when to stop and when to upload.
call $pc /check-in --json '{}'
#> {"now":"…","plan":{"action":"run","job":"…","run":1,"command":"simulate --teff","units":600,"resume_from":0,"download":false,"stop_at":"…","upload_at":"…"}}

# It uploads its first 40 units, and Hana sees how far it has got.
call $pc "/jobs/$job/runs/1/checkpoint?units=40" -X PUT --data-binary 'the state after 40 units'
#> {"uploaded_units":40,"sha256":"…"}
call $hana /jobs/$job
#> {…"status":"running","units":600,"uploaded_units":40,"unsent_units":0,"lost_units":0,…"expected_finish":"…}

# It uploads all 600, which finishes the job, and she downloads the result.
call $pc "/jobs/$job/runs/1/checkpoint?units=600" -X PUT --data-binary 'the result'
#> {"uploaded_units":600,"sha256":"…"}
call $hana /jobs/$job/checkpoint
#> the result
```

Now give the room its real timetable, and no machine there will be told to run during a class:

    call $admin /rooms/lab -X PUT --json '{"classes":[{"day":"monday","starts":"08:00","ends":"10:00"}]}'

## Running it on a campus

The server listens on `HOST`:`PORT` (127.0.0.1:8080), and keeps its data in the folder `DATA`
(data). Set `HOSTS` to the names that it's called by, and put TLS in front of it. If that's on the
same computer, set `STET_BEHIND_PROXY=https`, or a slow download may be cut off.

It has these limits:

- **It needs the right time,** so check its clock after a power cut. After a clock that was ahead is
  set back, a dead machine stays `free`, and regular uploads may not be planned, until the clock
  passes the times on record. Retiring that machine queues its job again.
- **It's best stopped with SIGTERM or Ctrl-C.** A server that's killed or loses power takes its last
  check-in from any machine as the time when it stopped. So if the whole network was down before
  that, it may forget that the machines were silent.
- **It remembers only three weeks.** A holiday of two weeks makes it forget the machines' habits,
  which it then has to learn again.
- **A long queue can overload it.** With a full calendar, thousands of queued jobs that suit no
  machine can crowd out check-ins.

## The API

A *job* is a row of *units* that are done in order. A *run* is one machine's turn at it. A
*checkpoint* is a file from which any machine can go on, and the one with every unit is the result.
A machine's *habits* are the times of the week when it's usually off or in use, and its *quiet
stretches* are what those and its classes leave.

Timetables and the calendar are in East Africa Time on the 24-hour clock, so 08:00 is "two in the
morning" by the Ethiopian count. The times in other replies are in UTC.

| Caller | Route | What it does |
|-|-|-|
| Administrator | `PUT`, `GET /rooms/:name` | Sets or shows a weekly timetable |
| | `PUT`, `DELETE /calendar/:name` | Adds, replaces or deletes an exam, a holiday or a power cut (see "The calendar") |
| | `GET /calendar` | Lists its `entries` as they were sent, by `starts` and then `name` |
| | `POST /machines` | Enrolls a machine, and returns its `token`. `hardware.speed_percent` is 100 for an ordinary one |
| | `GET /machines`, `/machines/:name` | Shows each one's `condition`, and one's `quiet_stretches` in the next week |
| | `PUT /machines/:name/hardware` | Corrects its speed and its link |
| | `DELETE /machines/:name` | Retires it, and puts its job back in the queue |
| | `POST`, `GET /researchers` | Adds a researcher and returns their `token`, or lists them |
| | `POST /researchers/:name/key` | Replaces their token |
| | `PUT`, `GET /researchers/:name/limit` | Sets or shows how many machines they may have (see "Sharing the machines") |
| | `DELETE /researchers/:name` | Removes them, their jobs and their limit |
| Researcher | `POST /jobs` | Submits a job. `seconds_per_unit` is for an ordinary machine |
| Its owner, or an administrator | `GET /jobs`, `/jobs/:id` | Shows progress and lost work. One job's report adds its forecast, its runs and why each ended |
| | `GET /jobs/:id/checkpoint` | Downloads the latest checkpoint, or the result |
| | `DELETE /jobs/:id` | Stops the job, and deletes it and its checkpoint |
| | `POST /jobs/:id/retry` | Puts a `failed` job back in its old place in the queue, with its checkpoint, runs and lost work, and returns it as the list does. Any other job gets 409 `not_failed` |
| Machine | `POST /check-in` | Says what it has saved, and gets a plan |
| | `PUT /jobs/:id/runs/:run/checkpoint?units=N` | Uploads a checkpoint of the first N units. Add `&sha256=…` to have it checked |
| | `GET /jobs/:id/runs/:run/checkpoint` | Downloads the one to resume from |
| | `POST /jobs/:id/runs/:run/give-up` | Says that the command failed, with a `reason`, and puts the job back in the queue |
| Anyone | `GET /healthz` | Says that the server is up |

A job is `queued`, `running`, `waiting` for its machine, `finished` or `failed`. Lists of jobs and
machines take `limit`, and `from`, which is the last page's `next`. An error has a code in `error`.

A job leaves its machine only when it finishes, moves, is removed or given up, or the machine is
retired. So one that can't upload keeps its machine, and is planned and moved like any other. It has
a `problem` in the list and the report, and so does one that's held back by its researcher's limit.
Other jobs have no such field.

- `no_room`: An upload was refused for its researcher's limit on checkpoints, so they should remove
  a job. It shows until one of its uploads is accepted, or the run ends.
- `slow_link`: Otherwise, its machine has usual quiet stretches, but each is shorter than the time
  allowed for one transfer. A stretch counts as a week at most. This goes by the usual week alone.
- `at_limit`: It's `queued`, and its researcher has all the machines that they may.

A job fails when three machines have given it up. For an hour after a machine gives one up, it's
given none of that researcher's jobs. The server can't tell a broken machine from a bad command, so
this only slows the damage: three broken machines still fail one of each researcher's jobs an hour,
until they're mended or retired.

### Sharing the machines

The oldest job goes first, so one researcher can fill the campus, unless you give them a limit:

    call $admin /researchers/hana/limit -X PUT --json '{"max_machines":2}'

That's a whole number from 1 to 1,000, and a null or `{}` lifts it. Nobody has one at first. The
reply has her `name`, any `max_machines`, and `machines`, which counts her `running` and `waiting`
jobs. A change applies to her queued jobs at once. While her limit is used up, machines pass over
them, and they keep their places.

Lowering a limit takes no machine from her, since a job moves only to finish sooner. She comes
within it as her runs end, and until then `machines` is over `max_machines`. A waiting job of hers
can still move, as that swaps one machine for another.

### The calendar

Leave a room's timetable as it is in an ordinary week, and put the exceptions in the calendar:

    call $admin /calendar/exam -X PUT --json '{"kind":"class","starts":"2027-03-06T08:00","ends":"2027-03-06T12:00","rooms":["lab"]}'

An entry covers from `starts` until just before `ends`. Without `rooms`, it's for every room, even
one that's added later. Entries may overlap, and stay until they're deleted.

- `class` is an exam or an extra lesson. Machines stop for it, whatever holiday overlaps it.
- `holiday` cancels the weekly classes, for just the time that it covers. Their time is then quiet
  even on a machine that's usually in use through them. Its habits hold at all other times.
- `power_cut` is an announced one. Machines upload before it, whatever their habits. They get no job
  in it, even in a holiday, and are expected back when it ends. One that still has power goes on
  with its job.

Plans and forecasts go by these dates, however far ahead. Nothing is learned about a machine from
time that an entry covers, even one that's added afterward, so keep an entry for three weeks after
it ends.

Dates are Gregorian, and a time that's over 730 days from now gets 400. An unknown room gets 409
`unknown_room`, and a 201st entry gets 409 `calendar_full`.

### What a machine does

It checks in every minute, even during a transfer, and one check-in at a time:

    {"saved": {"job": "…", "run": 1, "units": 55}, "in_use": false, "restarted": false}

`saved` is what's on its disk, and leaving it out means that nothing is. `in_use` says that someone
is at the keyboard, and `restarted` that it has been off since its last check-in. The reply has the
server's `now`, and a `plan` whose `action` is one of these:

- `run`: Work on `command` from unit `resume_from`, after fetching the checkpoint if `download` is
  true. Stop by `stop_at`, even if the server can't be reached. From `upload_at`, even between
  check-ins, upload the newest save if it's ahead of the last upload, and go on computing meanwhile.
  If there's no `upload_at`, don't start one. If `job` or `run` is new, discard the old save.
  If they aren't, and its save has reached `resume_from` since it checked in, go on from that save
  and fetch nothing.
- `pause`: There's a class or a student. Stop, and keep the save.
- `idle`: It has no job. Stop, and discard any save.

After an upload is refused or cut off, it keeps its save and checks in for a new plan. A 403 means
that the researcher has no room for it, until they remove a job. The exception is 400 `empty`: a
power cut may have emptied that save, so the machine discards it before it checks in.

A download that gets 503 should be tried again, as its checkpoint may just have been replaced. That
goes for a researcher's too. A check-in that arrives after a later one can overstate lost work,
since it looks like a disk that went back.

## What's proved, and what's tested

`stet prove` checks the proofs, and `stet test --scripts` runs the tests.

The proofs are about what the server has on record. They trust its clock and its storage library,
and they take a machine's word for how far it has got. Nothing can make a machine obey its plan.
Finding who the caller is, reading a request, storing the timetable, entry or limit that you sent,
and sending the reply are only tested.

The following is proved, except where it says otherwise:

- **Classes.** No run is planned into a class, unless it's a weekly one that a holiday cancels, and
  no machine is told to run when it says that it's in use. That a free machine does get work is only
  tested.
- **Moves.** A job moves only when its machine is in class, in use or silent, and a restart is
  forecast to finish sooner than waiting. That the forecasts are right, and that a job does move
  when it should, is only tested.
- **Uploads.** A job's uploaded progress never goes backward, and an empty file never replaces a
  checkpoint that has something in it. That the checkpoint is the file which was sent is only
  tested.
- **Counting.** Each uploaded unit is credited to exactly one run. All the other work that machines
  have reported is shown as unsent or as lost. A retry changes none of that.
- **Limits.** The number of machines that a researcher has never goes up to more than their limit,
  and the search for a machine's next job skips no queued job for someone else's limit. That a
  check-in gets the oldest job which that search finds is only tested.
- **Give-ups.** For an hour after a give-up's recorded time, that machine gets none of that
  researcher's jobs, unless the job is removed or retried. Recording the right time, and when a job
  counts as failed, are only tested.
- **Announced cuts.** No upload but a result is timed to run into the next cut. When the last chance
  to upload before it is within three minutes, an upload is given a time, unless a class leaves no
  room or the cut is a week off. Finding the cut and putting that time in the plan are only tested.
- **Absences.** What's learned of a machine is worked out as of when it was last free. That its
  record stays as it was while it's silent is only tested.
- **Privacy.** Only the machine that has a job can upload to it or give it up. A researcher's list
  has only their own jobs, and nobody else's job changes the report that they get, though a wait
  shows that the machines are busy. That every route goes through these checks is only tested.

Some rules aren't proved, but are checked at every change to the data. Only its owner adds a job,
and only they or an administrator remove or retry it. Only an administrator changes a limit or the
calendar. A machine has one job at a time, a researcher has at most 1,000, and the calendar has at
most 200 entries.

The tests cover the rest. They compare learning, forecasts, reports and the choice of job with slow,
plain models, including on a simulated campus with students and power cuts. They also race machines
against each other, crash the server and fail its disk. Scripts run the built server on the example
above, and with 1,000 machines, first with a full calendar and a 1 GiB checkpoint, and then with
10,000 jobs.
