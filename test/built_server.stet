// What the scripts share. Each starts in an empty folder, with the program's path in PROGRAM, a
// free port in PORT, and its address in URL.
import exec
import settings
import web

const product_token: Literal = "the-token-of-the-product"
const sales_token: Literal = "the-token-of-sam-in-sales"

// Starts the server on the data in that folder, and waits until it says that it's ready.
pub fn start(folder: Setting = "data") -> exec.Child {
  program = settings.program("PROGRAM") else panic("PROGRAM isn't set")
  options = exec.Start {
    output: :pipe,
    error: :discard,
    overrides: exec.any_environment(),
    settings: [
      exec.EnvVar { name: "DATA", value: folder },
      exec.EnvVar { name: "PRODUCT_TOKENS", value: "app:{product_token}" },
      exec.EnvVar { name: "SALES_TOKENS", value: "sam:{sales_token}" },
    ],
  }

  :started(server) = exec.start(program, options) else panic("the server didn't start")
  if Exec.stream(server, :output)?.next() is none { panic("the server didn't start") }
  server
}

pub fn app() -> web.Client { client(product_token) }
pub fn sam() -> web.Client { client(sales_token) }

fn client(token: Literal) -> web.Client {
  url = settings.url("URL") else panic("URL isn't set")
  web.Client { site: web.site(url), auth: web.bearer_from_secret(token, url) }
}
