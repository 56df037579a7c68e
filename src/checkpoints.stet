// The routes that upload and download checkpoints. A checkpoint is a file from which any machine
// can go on with a job, and the one that has all of its units is the result.
import error
import json { Json }
import server/attachments
import server/http { Request, Stream }
import server/rules
import server/verbs { Verbs }
import ./access { Viewer, Worker }
import ./job { max_checkpoint_bytes, Job }
import ./progress { Refusal, Units }
import ./state { database }

pub fn add_routes(edit router: http.Router<Text>) {
  router.with(http.Options { max_body: max_checkpoint_bytes, stream_body: true }, group => {
    group.write_stream("PUT /jobs/:id/runs/:run/checkpoint", upload)
  })

  router.stream("GET /jobs/:id/runs/:run/checkpoint", download_to_resume)
  router.stream("GET /jobs/:id/checkpoint", download)
}

data Upload { units: Units, sha256: Text? = none }
Upload is http.Query { null_is_none = false }  // A blank sha256 is a wrong one.

data Receipt is Json { uploaded_units: Int, sha256: Text }

fn refused(refusal: Refusal) -> error.Error {
  error.new(if refusal is :too_many_units { 400 } else { 409 }, code: "{refusal}")
}

fn upload(worker: Worker, edit out: Stream, request: Request, id: Str, run: Int, sent: Upload) {
  receive(worker, edit out, request, id, run, sent) catch e {
    // The refusal undid the upload's own change, so it takes another to tell the researcher.
    if e.client_code() == "over_quota" {
      database.change(rules.caller(worker.by), (state, tx) => {
        machine = access.worker_name(tx)
        _ = state.jobs.update(id, job => job.progress.record_no_room(machine, run, sent.units))
      })
    }

    fail e
  }
}

fn receive(worker: Worker, edit out: Stream, request: Request, id: Str, run: Int, sent: Upload) {
  attachments.receive(
    request,
    rules.caller(worker.by),
    database.upload_folder(),
    max_checkpoint_bytes,
    edit out,
    database,
    // This runs before the body is read, so that the slow link doesn't carry it in vain.
    (state, _) => {
      found = access.held_job(state, worker.name, id, run)
      refusal = found.progress.upload_refusal(worker.name, run, sent.units)
      if refusal is some(reason) { fail refused(reason) }
      found.owner
    },
    (state, tx, file) => {
      machine = access.worker_name(tx)
      var found = access.held_job(state, machine, id, run)
      if file.blob.size == 0 and not found.may_upload_nothing() {
        fail error.bad_request("The file is empty. Discard that save.", code: "empty")
      }

      if sent.sha256 is some(expected) and expected.lower_ascii() != file.sha256 {
        fail error.bad_request("The file doesn't match its sha256.", code: "damaged")
      }

      found.progress.record_upload(machine, run, sent.units, tx.now) catch e { fail refused(e) }
      found.checkpoint = file
      state.jobs.put(id, found)
      http.json_of(200, Receipt { uploaded_units: sent.units, sha256: file.sha256 })
    },
  )
}

fn download_to_resume(worker: Worker, edit out: Stream, request: Request, id: Str, run: Int) {
  send(
    request,
    database.read(request, state => access.held_job(state, worker.name, id, run)),
    edit out,
  )
}

fn download(viewer: Viewer, edit out: Stream, request: Request, id: Str) {
  send(request, database.read(request, state => viewer.job(state, id)), edit out)
}

fn send(request: Request, found: Job, edit out: Stream) {
  file = error.found(found.checkpoint)
  name = "checkpoint-{found.progress.uploaded}"
  attachments.send(
    request,
    database.upload_folder(),
    file,
    "application/octet-stream",
    name,
    edit out,
  )
}
