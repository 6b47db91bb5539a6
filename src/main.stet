// A service that works out the health of a bank's business services from its machines' reports.
// NOTES.md lists what must always hold, and README.md says what is proved and what is only tested.
import cores
import settings
import system
import server/config
import server/http
import server/rules
import server/saved_state
import ./access
import ./clocks { Time }
import ./health_routes
import ./model_routes
import ./queries
import ./report_routes
import ./reports
import ./situation
import ./snapshot
import ./state { database, State }
import ./window_routes

// No route, including any that's added later, works out health from other reports or another time.
claim never uses situation.observe except [snapshot.situation_at]

claim never uses snapshot.situation_at except [
  snapshot.look,
  window_routes.answer_booking,
  window_routes.answer_new_end,
]

claim never uses window_routes.answer_booking except [window_routes.book_window]
claim never uses window_routes.answer_new_end except [window_routes.change_window]

// Nor does any other route time a report's arrival.
claim never uses reports.receive except [report_routes.post_reports]

// No route ignores part of its query, whether it answers or saves. The one that takes parameters
// has its own claim, and /healthz doesn't go through `run_route`.
claim before http.route_answers(_, request, answer) inside http.run_route {
  if answer is :passed(_) {
    queries.asks_only(request, []) or health_routes.list_single_points returned _
  }
}

claim before saved_state.Database<State>.write(_, request, _, _) { queries.asks_only(request, []) }

fn add_routes(edit router: http.Router<Text>) {
  model_routes.add_routes(edit router)
  window_routes.add_routes(edit router)
  report_routes.add_routes(edit router)
  health_routes.add_routes(edit router)
  router.health("/healthz", () => true)
}

fn main() {
  system.private_file_modes()  // so that this machine's other users can't read what it saves
  host = settings.host("HOST") else "127.0.0.1"
  port = settings.port("PORT") else 8080
  tokens = access.tokens_from_settings()
  http_config = http.Config { max_body: 65_536 }

  // Check the settings first, since opening the data may upgrade it, and that can't be undone.
  http_config.validate(host)
  with saved_state.Store = database.open() {
    database.change(rules.no_caller(), (state, tx) => {
      tx.allow_when_full()
      state.resume_reports(Time.current())
    })

    cores.each(config.core_count(port), _ => {
      http.serve(
        host,
        port,
        http_config,
        request => tokens.sign_in(request),
        http.coded_errors,
        add_routes,
        store: database.upkeep(),
      )
    })
  }
}
