// Three machines take, finish and give up two researchers' jobs at random, and the researchers
// remove and retry them, while their limits change. Each check-in has to get the job that the books
// kept here say it should.
import random
import server/scenarios { power_loss, start, TestClient }
import ./campus {
  add_machine, add_researcher, admin, ask, class, give_up, go_to, set_limit, set_room, submit,
  upload_units, with_server,
}
import ./examples { march }
import ./timetable { Day }

with scenarios

data Entry {
  id: Text,
  owner: Int,
  machine: Int? = none,
  runs: Int = 0,
  is_finished: Bool = false,
  is_removed: Bool = false,
}

data GiveUp { pc: Int, job: Int, at: Moment }

data Books {
  researchers: List<TestClient>,
  pcs: List<TestClient>,
  now: Moment = march(1, 13h),
  jobs: List<Entry> = [],  // oldest first
  give_ups: List<GiveUp> = [],
  // This machine's room has classes all week, so its job moves to any machine that may have it.
  shut_out: Int? = none,
  limits: List<Int?> = [none, none],
}

const names = ["hana", "abel"]

fn Books.has_failed(self, job: Int) -> Bool { @give_ups.count(it => it.job == job) == 3 }

fn Books.machines_of(self, owner: Int) -> Int {
  @jobs.count(entry => entry.owner == owner and entry.machine is not none)
}

fn Books.is_held_back(self, job: Int) -> Bool {
  entry = @jobs[job]
  is_queued = entry.machine is none and not entry.is_finished and not @has_failed(job)
  is_queued and @limits[entry.owner] is some(most) and @machines_of(entry.owner) >= most
}

fn Books.may_have(self, pc: Int, job: Int) -> Bool {
  entry = @jobs[job]
  if entry.is_finished or entry.is_removed or @has_failed(job) { return false }
  if entry.machine is not none and entry.machine != @shut_out { return false }
  if @is_held_back(job) { return false }
  @give_ups.filter(it => it.pc == pc).all(it => {
    it.job != job and (@jobs[it.job].owner != entry.owner or @now - it.at >= 1h)
  })
}

// Returns the job that the machine then has.
fn Books.check_in(edit self, pc: Int) -> Int? {
  reply = ask(@pcs[pc])
  if @shut_out != pc and not @jobs.any(entry => entry.machine == pc) {
    if List.filled_by(@jobs.size, job => @may_have(pc, job)).find(true) is some(oldest) {
      @jobs[oldest].machine = pc
      @jobs[oldest].runs += 1
    }
  }

  held = @jobs.find_where(entry => entry.machine == pc)
  match held {
    some(job) => expect reply.text_at("plan.job") == @jobs[job].id
    none => expect reply.text_at("plan.action") == "idle"
  }

  held
}

fn Books.give_up(edit self, pc: Int, job: Int) {
  expect give_up(@pcs[pc], @jobs[job].id, @jobs[job].runs).status() == 204
  @jobs[job].machine = none
  @give_ups.push(GiveUp { pc, job, at: @now })
}

fn Books.finish(edit self, pc: Int, job: Int) {
  expect upload_units(@pcs[pc], @jobs[job].id, @jobs[job].runs, 600).status() == 200
  @jobs[job].machine = none
  @jobs[job].is_finished = true
}

fn Books.add_job(edit self, owner: Int) {
  @jobs.push(Entry { id: submit(@researchers[owner]), owner })
}

fn Books.remove(edit self, job: Int) {
  edit entry = @jobs[job]
  _ = @researchers[entry.owner].delete("/jobs/{entry.id}")
  entry.machine = none
  entry.is_removed = true
  @give_ups.retain(it => it.job != job)
}

fn Books.retry(edit self, job: Int) {
  reply = @researchers[@jobs[job].owner].post("/jobs/{@jobs[job].id}/retry", "")
  if not @has_failed(job) {
    expect reply.status() == if @jobs[job].is_removed { 404 } else { 409 }
    return
  }

  expect reply.text_at("status") == "queued"
  @give_ups.retain(it => it.job != job)
}

fn Books.reopen(edit self) {
  if @shut_out.take() is some(last) { set_room("room{last}", []) }
}

fn Books.shut_out_only(edit self, pc: Int) {
  @reopen()
  set_room("room{pc}", Day.all.map(day => class(day.name, "00:00", "24:00")))
  @shut_out = pc
}

fn Books.change_limit(edit self, owner: Int, most: Int?) {
  set_limit(names[owner], most)
  @limits[owner] = most
}

fn Books.check_limit(self, owner: Int) {
  expect admin().get("/researchers/{names[owner]}/limit").int_at("machines") == @machines_of(owner)
  listed = @researchers[owner].get("/jobs")
  var place = 0
  for job, entry in @jobs {
    if entry.owner != owner or entry.is_removed { continue }
    expect listed.json_at("jobs.{place}").contains("at_limit") == @is_held_back(job)
    place += 1
  }
}

const gaps = [1s, 30m - 1s, 30m, 1h - 1s, 1h]

// Every machine checks in once a round, so none is ever taken for silent.
fn Books.play_round(edit self, edit rng: random.Rng) {
  @now += gaps[rng.below(gaps.size)]
  match rng.below(12) {
    0..=2 => @add_job(rng.below(2))
    3 => @remove(rng.below(@jobs.size))
    4 | 5 => @shut_out_only(rng.below(3))
    6 | 7 => @reopen()
    8 => {
      power_loss()
      start([])
    }
    9 | 10 => for job in 0..@jobs.size {
      if rng.below(2) == 0 { @retry(job) }
    }
    else => {}
  }

  for pc in 0..3 {
    go_to(@now)
    job = @check_in(pc) else continue
    match rng.below(8) {
      0..=4 => @give_up(pc, job)
      5 => @finish(pc, job)
      else => {}
    }
  }
}

test "a machine gets the oldest job that give-ups and limits allow, whether queued or by a move" {
  set_time_limit(120s)
  (seed, has_limits) = (each(0..12), each(false, true))
  with_server(() => {
    for pc in 0..3 { set_room("room{pc}", []) }
    var books = Books {
      researchers: names.map(name => add_researcher(name)),
      pcs: List.filled_by(3, pc => add_machine("pc{pc}", "room{pc}")),
    }

    var rng = random.new(u64(seed))
    for _ in 0..6 { books.add_job(rng.below(2)) }
    for _ in 0..40 {
      if has_limits and rng.below(3) == 0 {
        books.change_limit(rng.below(2), [none, some(1), some(1), some(2)][rng.below(4)])
      }

      books.play_round(edit rng)
      if has_limits { books.check_limit(rng.below(2)) }
    }
  })
}
