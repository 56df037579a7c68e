// A job server for idle classroom computers. README.md describes its API, and NOTES.md lists the
// rules that must always hold.
import cores
import settings
import system
import tasks
import server/attachments
import server/config
import server/http
import server/rules
import server/saved_state
import ./access { Role }
import ./availability { ServerStart }
import ./calendar_routes
import ./checkpoints
import ./dispatch
import ./jobs
import ./machines
import ./privacy
import ./progress
import ./researchers
import ./rooms
import ./runs
import ./state { database }

// A checkpoint counts against the researcher whose job it is.
const max_bytes_per_researcher = 100 << 30

// Only a check-in begins a run, and the store allows no move without one. So the claims on
// `check_in` cover every job that's given or moved.
claim never uses progress.Progress.start except [dispatch.check_in]

fn add_routes(edit router: http.Router<Text>) {
  rooms.add_routes(edit router)
  calendar_routes.add_routes(edit router)
  researchers.add_routes(edit router)
  machines.add_routes(edit router)
  jobs.add_routes(edit router)
  runs.add_routes(edit router)
  checkpoints.add_routes(edit router)
  router.health("/healthz", () => true)
  router.background(record_stop)
}

// A shutdown ends the sleep. A server that's killed has only its last check-in to go by.
fn record_stop() {
  _ = tasks.sleep(forever)
  tasks.uncanceled(1s, () => {
    database.change(rules.no_caller(), (state, tx) => {
      availability.record_watch(edit state, availability.times_at(tx.now))
    })
  })
}

fn main() { serve(max_bytes_per_researcher) }

pub fn serve(quota: Size) {
  system.private_file_modes()  // so that this machine's other users can't read what it saves
  host = settings.host("HOST") else "127.0.0.1"
  port = settings.port("PORT") else 8080
  admins = config.tokens_from_env("ADMIN_TOKENS")
  http_config = http.Config { max_body: 65_536, staff_role: Role.admin.rank }
  store_options = saved_state.Options { files: attachments.Options { max_bytes_per_owner: quota } }

  // Check the settings first, since opening the data may upgrade it, and that can't be undone.
  http_config.validate(host)
  with saved_state.Store = database.open(store_options),
      settings.Given = settings.give(ServerStart { at: Clock.now() }) {
    cores.each(config.core_count(port), _ => {
      http.serve(
        host,
        port,
        http_config,
        request => access.sign_in(admins, request),
        http.coded_errors,
        add_routes,
        store: database.upkeep(),
      )
    })
  }
}
