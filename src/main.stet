// A service that answers counting questions about subscribers with added noise, and charges a
// privacy budget to the combinations that each question covers. NOTES.md lists its rules.

import cores
import error
import runtime
import settings
import system
import server/auth
import server/config
import server/http
import server/members
import server/saved_state
import ./account_routes
import ./budget_routes
import ./category_routes
import ./officer
import ./period_routes
import ./question_routes
import ./state { State, database, officer_role }
import ./subscriber_routes
import ./subscribers { Subscribers }

// Subscribers are counted only for a question, in the change that saves its charge. That change's
// own claims are in question_routes.stet. A count can be read only once it's saved (saved_count).
claim never uses Subscribers.noisy_count except [State.ask]
claim never uses State.ask except [question_routes.settle]

fn add_routes(edit router: http.Router<Text>) {
  account_routes.add_routes(edit router)
  category_routes.add_routes(edit router)
  period_routes.add_routes(edit router)
  budget_routes.add_routes(edit router)
  subscriber_routes.add_routes(edit router)
  question_routes.add_routes(edit router)
  router.health("/healthz", () => true)
}

fn sign_in(request: http.SignInRequest) -> auth.SignIn<Text> {
  members.identify_caller(request, database.members())
}

// The library would put a running number of requests in a 5xx's x-request-id. Anyone can cause a
// 5xx, and so could count the subscribers who join or leave.
fn respond_to_failure(request: http.Request, failure: error.Error) -> http.Response {
  response = http.coded_errors(request, failure)
  if response.status < 500 { response } else { response.header("x-request-id", "withheld") }
}

// With much less, the library reserves no room to check passwords once the store is full.
const min_memory = 128 << 20

claim never uses saved_state.Database.open except [open_data]

fn open_data() -> saved_state.OpenStore<State> {
  // The data is never opened with less memory than a full server needs to let people log in.
  claim before saved_state.Database<State>.open(_, _) {
    last runtime.read(:memory_limit) returned limit
      and not (limit is some(bytes) and bytes < 128 << 20)
  }

  // The runtime's limit is the one in force, whether STET_MEMORY, a container or the machine set
  // it.
  if runtime.read(:memory_limit) is some(limit) and limit < min_memory {
    fail config.exit_error(
      2,
      "the memory limit is {limit} bytes, and has to be at least {min_memory >> 20}M. Raise STET_MEMORY, or the container's limit",
    )
  }

  database.open()
}

fn main() {
  system.private_file_modes()  // so that this machine's other users can't read what it saves
  host = settings.host("HOST") else "127.0.0.1"
  port = settings.port("PORT") else 8080
  http_config = http.Config { max_body: 256 << 10, staff_role: officer_role }

  // Check the settings first, since opening the data may upgrade it, and that can't be undone.
  http_config.validate(host)
  with saved_state.Store = open_data() {
    officer.appoint_from_settings()
    cores.each(config.core_count(port), _ => {
      http.serve(
        host,
        port,
        http_config,
        sign_in,
        respond_to_failure,
        add_routes,
        store: database.upkeep(),
      )
    })
  }
}
