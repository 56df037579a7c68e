// Three machines make random calls about one job, many of them late or out of turn. After each, the
// researcher's report has to agree with books that are kept here.
import random
import server/scenarios { move_clock, power_loss, start, TestClient }
import ./campus {
  add_machine, add_researcher, admin, ask_with_save, set_room, submit, upload_units, with_server,
}

with scenarios

const job_units = 200

data Turn {
  pc: Int,
  from: Int,
  uploaded: Int,
  reached: Int,  // the furthest that it has got since its disk last went back
  has_copy: Bool,
  vanished: Int = 0,
  ending: Text? = none,
}

fn Turn.lost(self) -> Int {
  @vanished + if @ending is none { 0 } else { @reached - @uploaded }
}

data Books { hana: TestClient, id: Text, pcs: List<TestClient>, turns: List<Turn> = [] }

fn Books.uploaded(self) -> Int { @turns.last()?.uploaded else 0 }

fn Books.holder(self) -> Int? {
  turn = try @turns.last()
  if turn.ending is none { turn.pc } else { none }
}

fn Books.holds(self, pc: Int, run: Int) -> Bool { @holder() == pc and run == @turns.size }

fn Books.end_turn(edit self, ending: Str) { @turns[@turns.size - 1].ending = ending }

fn Books.check_in(edit self, pc: Int, run: Int, units: Int, in_use: Bool) {
  reply = ask_with_save(@pcs[pc], @id, run, units, in_use)
  for i, edit turn in @turns {
    if turn.pc != pc { continue }
    on_disk = if run == i + 1 { units } else { 0 }
    if turn.ending is none {
      turn.has_copy = on_disk >= turn.uploaded
      turn.vanished += max(turn.reached - max(on_disk, turn.uploaded), 0)
      turn.reached = max(on_disk, turn.uploaded)
    } else {
      turn.reached = max(turn.reached, on_disk)
    }
  }

  // Whether it's given the job is the server's choice here. term.tests checks that choice.
  if reply.text_at("plan.action") == "idle" {
    expect @holder() != pc
    return
  }

  if @holder() != pc {
    if @holder() is not none { @end_turn("moved") }
    from = @uploaded()
    @turns.push(Turn { pc, from, uploaded: from, reached: from, has_copy: from == 0 })
  }

  expect reply.int_at("plan.run") == @turns.size
  if in_use { return }
  turn = @turns[@turns.size - 1]
  expect reply.int_at("plan.resume_from") == turn.reached
  expect reply.json_at("plan.download") == "{not turn.has_copy}"
}

fn Books.upload(edit self, pc: Int, run: Int, units: Int) {
  is_accepted = @holds(pc, run) and units > @uploaded()
  expect upload_units(@pcs[pc], @id, run, units).status() == if is_accepted { 200 } else { 409 }
  if not is_accepted { return }
  edit turn = @turns[run - 1]
  turn.uploaded = units
  turn.reached = max(turn.reached, units)
  if units == job_units { @end_turn("finished") }
}

fn Books.give_up(edit self, pc: Int, run: Int) {
  reply = @pcs[pc].post("/jobs/{@id}/runs/{run}/give-up", `{"reason":""}`)
  expect reply.status() == if @holds(pc, run) { 204 } else { 409 }
  if @holds(pc, run) { @end_turn("gave_up") }
}

fn Books.enroll_again(edit self, pc: Int) {
  expect admin().delete("/machines/pc{pc}").status() == 204
  if @holder() == pc { @end_turn("retired") }
  @pcs[pc] = add_machine("pc{pc}", "lab")
}

fn Books.take_step(edit self, edit rng: random.Rng) {
  pc = if rng.below(2) == 0 { @holder() else rng.below(3) } else { rng.below(3) }
  latest = (@turns.find_last_where(turn => turn.pc == pc) else 0) + 1
  run = if rng.below(4) == 0 { rng.below(@turns.size + 2) } else { latest }
  units = (@uploaded() + 10 * (rng.below(8) - 1)).clamp(0, job_units)
  match rng.below(20) {
    0..=10 => @check_in(pc, run, units, in_use: rng.below(6) == 0)
    11..=13 => @upload(pc, run, units)
    14 => @give_up(pc, run)
    15 => @enroll_again(pc)
    16 => {
      power_loss()
      start([])
    }
    17 => move_clock(5h)
    else => {
      // Only a machine that has been back for a while takes a job from a silent one.
      for gap in [5h, 2m, 2m] {
        move_clock(gap)
        @check_in(pc, run, units, in_use: false)
      }
    }
  }
}

fn Books.compare(self) {
  report = @hana.get("/jobs/{@id}")
  lost = @turns.sum(turn => turn.lost())
  unsent = @turns.sum(turn => if turn.ending is none { turn.reached - turn.uploaded } else { 0 })
  expect report.int_at("uploaded_units") == @uploaded() and report.int_at("unsent_units") == unsent
  expect report.int_at("lost_units") == lost and report.int_at("lost_seconds") == 90 * lost
  expect report.contains("machine_expected_back") == (report.text_at("status") == "waiting")
  expect report.int_at("runs.size") == @turns.size
  for i, turn in @turns {
    expect report.text_at("runs.{i}.machine") == "pc{turn.pc}"
    expect report.int_at("runs.{i}.from_unit") == turn.from
    expect report.int_at("runs.{i}.credited_units") == turn.uploaded - turn.from
    expect report.int_at("runs.{i}.lost_units") == turn.lost()
    if turn.ending is some(kind) { expect report.text_at("runs.{i}.ending.kind") == kind }
  }

  if @uploaded() > 0 {
    expect @hana.get("/jobs/{@id}/checkpoint").body == "state after {@uploaded()}"
  }
}

test "a job's report agrees with plain books, whatever its machines send" {
  set_time_limit(120s)
  seed = each(0..12)
  with_server(() => {
    set_room("lab", [])
    hana = add_researcher("hana")
    id = submit(hana, job_units, seconds_per_unit: 90)
    var books = Books { hana, id, pcs: List.filled_by(3, pc => add_machine("pc{pc}", "lab")) }
    var rng = random.new(u64(seed))
    for _ in 0..50 {
      books.take_step(edit rng)
      books.compare()
    }
  })
}
