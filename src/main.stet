// One Fair Trial: a service that gives each customer one trial, counted in days of use.
// NOTES.md lists the rules that must always hold, and README.md says what's proved.

import cores
import settings
import system
import url
import server/config
import server/http
import server/saved_state { Database }
import ./access
import ./account { Days, Terms, max_days }
import ./product
import ./sales
import ./state { database }

// A route's only change is the one that its claims describe.
claim before Database.write(_, _, _, _) inside http.run_route { Database.write never called }
claim never uses Database.change except [Database.write]

// No route reads a write's query or a DELETE's body, so nothing is written if either says anything.
claim before Database.write(_, request, _, _) inside http.run_route {
  url.parse_query(request.target().cut('?').1 else "").is_empty()
}

claim before Database.write(_, request, _, _) inside http.run_route {
  if request.method == "DELETE" {
    every byte in request.any_sent().body() { byte is '{' | '}' or byte.is_space() }
  }
}

fn add_routes(edit router: http.Router<Text>) {
  product.add_routes(edit router)
  sales.add_routes(edit router)
  router.health("/healthz", () => true)
}

fn terms_from_settings() -> Terms {
  active_days = settings.int("TRIAL_ACTIVE_DAYS", 1, max_days) else 14
  calendar_days = settings.int("TRIAL_CALENDAR_DAYS", 1, max_days) else 45
  if calendar_days <= active_days {
    fail settings.invalid("TRIAL_CALENDAR_DAYS", "must be more than TRIAL_ACTIVE_DAYS")
  }

  Terms { active_days, calendar_days }
}

fn main() {
  system.private_file_modes()  // so that this machine's other users can't read what it saves
  host = settings.host("HOST") else "127.0.0.1"
  port = settings.port("PORT") else 8080
  terms = terms_from_settings()
  callers = access.callers_from_settings()
  http_config = http.Config { max_body: 65_536, staff_role: access.sales_role }

  // The product is one caller for every customer, so a limit would let one shut out the rest.
  store_options = saved_state.Options { max_idempotency_keys_per_caller: system.no_limit }

  // Check the settings first, since opening the data may upgrade it, and that can't be undone.
  http_config.validate(host)
  with saved_state.Store = database.open(store_options), settings.Given = settings.give(terms) {
    cores.each(config.core_count(port), _ => {
      http.serve(
        host,
        port,
        http_config,
        request => callers.sign_in(request),
        http.coded_errors,
        add_routes,
        store: database.upkeep(),
      )
    })
  }
}
