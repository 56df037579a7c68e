// How a researcher's limit changes which job a machine gets, through the real server.
import tasks
import server/scenarios { TestClient, move_clock }
import ./campus {
  add_machine, add_researcher, admin, ask, ask_with_save, first_noon, give_up, go_to, new_job,
  set_limit, set_room, shown, submit, upload_units, with_server, work,
}

with scenarios

data Scene {
  hana: TestClient,
  abel: TestClient,
  pcs: List<TestClient>,
  ids: Map<Text, Text> = Map(),
}

// Jobs go by a letter. A, B and C are hana's, and D and E are abel's.
fn four_machines(limit: Int?, letters: [Str]) -> Scene {
  set_room("lab", [])
  pcs = List.filled_by(4, i => add_machine("pc{i + 1}", "lab"))
  var scene = Scene { hana: add_researcher("hana"), abel: add_researcher("abel"), pcs }
  set_limit("hana", limit)
  for letter in letters { scene.add_job(letter) }
  scene
}

fn Scene.owner(self, letter: Str) -> TestClient {
  if letter < "D" { @hana } else { @abel }
}

fn Scene.add_job(edit self, letter: Str) { @ids[letter] = submit(@owner(letter)) }

fn Scene.id(self, letter: Str) -> Text { @ids.get(letter) else panic("it was submitted") }

fn Scene.pc(self, number: Int) -> TestClient { @pcs[number - 1] }

// Has a machine check in, and returns its job's letter, or "idle".
fn Scene.job_for(self, number: Int) -> Text {
  reply = ask(@pc(number))
  @ids.keys().first_where(letter => reply.contains(@id(letter))) else reply.text_at("plan.action")
}

// Returns the jobs that have a problem. It has to be `at_limit`, in the report and the list alike.
fn Scene.held_back(self) -> List<Text> {
  var letters = List<Text>()
  listed = admin().get("/jobs")
  for place, letter in @ids.keys() {
    report = @owner(letter).get("/jobs/{@id(letter)}")
    has_problem = report.contains("problem")
    expect listed.json_at("jobs.{place}").contains("problem") == has_problem
    if not has_problem { continue }
    expect report.text_at("problem") == "at_limit" and report.text_at("status") == "queued"
    expect listed.text_at("jobs.{place}.problem") == "at_limit"
    letters.push(letter)
  }

  letters
}

fn hanas_machines() -> Int { admin().get("/researchers/hana/limit").int_at("machines") }

test "machines pass over the jobs of a researcher at her limit, which keep their places" {
  with_server(() => {
    var scene = four_machines(limit: 2, ["A", "B", "C", "D"])
    expect [1, 2, 3, 4].map(pc => scene.job_for(pc)) == ["A", "B", "D", "idle"]
    expect hanas_machines() == 2 and scene.held_back() == ["C"]

    scene.add_job("E")
    expect upload_units(scene.pc(1), scene.id("A"), 1, 600).status() == 200
    expect hanas_machines() == 1 and scene.held_back().is_empty()
    expect scene.job_for(1) == "C" and scene.job_for(4) == "E"
    expect scene.held_back().is_empty()
  })
}

test "a job that's waiting for its machine counts toward the limit" {
  with_server(() => {
    scene = four_machines(limit: 1, ["A", "B"])
    expect scene.job_for(1) == "A"
    _ = work(scene.pc(1), scene.id("A"), from: first_noon, until: first_noon + 30m, uploads: false)
    go_to(first_noon + 31m)
    _ = ask_with_save(scene.pc(1), scene.id("A"), 1, 30, in_use: true)

    expect shown(scene.hana, scene.id("A"), "status") == "waiting"
    expect hanas_machines() == 1 and scene.held_back() == ["B"]
    expect scene.job_for(2) == "idle"
  })
}

test "a give-up frees a place, and a limit that's raised or lifted applies at once" {
  raised = each(some(2), none)
  with_server(() => {
    scene = four_machines(limit: 1, ["A", "B"])
    expect scene.job_for(1) == "A" and give_up(scene.pc(1), scene.id("A"), 1).status() == 204
    expect hanas_machines() == 0 and scene.held_back().is_empty()
    expect scene.job_for(2) == "A" and scene.job_for(3) == "idle"

    set_limit("hana", raised)
    expect scene.held_back().is_empty() and scene.job_for(3) == "B"
  })
}

test "a lowered limit ends no run, and others get her machines until she's under it" {
  with_server(() => {
    scene = four_machines(limit: none, ["A", "B", "C", "D"])
    expect scene.job_for(1) == "A" and scene.job_for(2) == "B"
    _ = ask_with_save(scene.pc(2), scene.id("B"), 1, 30)
    set_limit("hana", 1)
    expect hanas_machines() == 2 and scene.held_back() == ["C"]
    expect ask_with_save(scene.pc(2), scene.id("B"), 1, 31).int_at("plan.resume_from") == 31
    expect upload_units(scene.pc(2), scene.id("B"), 1, 31).status() == 200
    expect scene.job_for(2) == "B" and shown(scene.hana, scene.id("B"), "lost_units") == "0"

    _ = upload_units(scene.pc(1), scene.id("A"), 1, 600)
    expect scene.job_for(1) == "D" and scene.job_for(3) == "idle"
    _ = upload_units(scene.pc(2), scene.id("B"), 1, 600)
    expect scene.job_for(2) == "C"
  })
}

// pc1 and pc2 are never heard from again.
test "a job still moves when its researcher is at her limit, or over it" {
  limit = each(1, 2)
  with_server(() => {
    scene = four_machines(limit: none, ["A", "B", "C"])
    expect scene.job_for(1) == "A" and scene.job_for(2) == "B"
    set_limit("hana", limit)
    move_clock(1h)
    expect scene.job_for(3) == "A" and scene.job_for(4) == "B"
    expect shown(scene.hana, scene.id("A"), "runs.0.ending.kind") == "moved"
    expect hanas_machines() == 2 and scene.held_back() == ["C"]
  })
}

test "a failed job has no problem, and one that's retried or submitted at the limit says so" {
  with_server(() => {
    scene = four_machines(limit: 1, ["A", "B"])
    for pc in 1..=3 {
      expect scene.job_for(pc) == "A" and give_up(scene.pc(pc), scene.id("A"), pc).status() == 204
    }

    expect scene.job_for(4) == "B" and scene.held_back().is_empty()
    expect scene.hana.post("/jobs/{scene.id("A")}/retry", "").text_at("problem") == "at_limit"
    expect scene.job_for(1) == "idle"
    expect scene.hana.post("/jobs", new_job()).text_at("problem") == "at_limit"
  })
}

test "machines that ask at the same time keep within a limit, and still take others' jobs" {
  with_server(() => {
    scene = four_machines(limit: 1, ["A", "B", "C", "D", "E"])
    given = simulate(only: [], () => tasks.map_index(4, i => scene.job_for(i + 1)))
    expect given.sorted() == ["A", "D", "E", "idle"]
  })
}

test "a limit that's set just as machines ask counts each one that came before it" {
  with_server(() => {
    scene = four_machines(limit: none, ["A", "B", "C"])
    (set, _) = simulate(
      only: [],
      () => tasks.all(
        () => admin().put("/researchers/hana/limit", `{"max_machines":1}`),
        () => tasks.map_index(3, i => scene.job_for(i + 1)),
      ),
    )

    expect hanas_machines() == max(set.int_at("machines"), 1)
  })
}
