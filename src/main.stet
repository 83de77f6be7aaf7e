// An HTTP service that scores sailing series. NOTES.md lists the rules that must always hold.
import codec
import cores
import settings
import system
import server/auth
import server/config
import server/http
import server/saved_state
import server/saved_state_disk
import ./api
import ./boats
import ./history
import ./penalties
import ./privacy
import ./protests
import ./races
import ./results
import ./rulings
import ./series
import ./standings
import ./state { database, operator_role, State }
import ./tokens

// No other route calls the function that reads a draft. This doesn't stop code in the state module
// from reading the table itself, so keep that to jury_room.stet and the rules.
claim never uses State.draft except [
  protests.withdraw,
  rulings.save_draft,
  rulings.show_draft,
  rulings.preview,
  rulings.discard_draft,
  rulings.publish,
]

fn add_routes(edit router: http.Router<Text>) {
  series.add_routes(edit router)
  tokens.add_routes(edit router)
  boats.add_routes(edit router)
  races.add_routes(edit router)
  results.add_routes(edit router)
  standings.add_routes(edit router)
  protests.add_routes(edit router)
  penalties.add_routes(edit router)
  rulings.add_routes(edit router)
  history.add_routes(edit router)
  router.health("/healthz", () => true)
}

fn sign_in(operators: config.Tokens, request: http.SignInRequest) -> auth.SignIn<Text> {
  if auth.verify_token(request.bearer(), operators) is some(proof) {
    return auth.by_proof(proof, operator_role)
  }

  auth.by_hash(request.bearer(), hash => {
    id = database.state().member_with_token(codec.hex(hash)) else return :unknown
    :found(id, 0)
  })
}

fn main() {
  system.private_file_modes()  // so that this machine's other users can't read what it saves
  host = settings.host("HOST") else "127.0.0.1"
  port = settings.port("PORT") else 8080
  operators = config.tokens_from_env("OPERATOR_TOKENS")
  http_config = http.Config { max_body: 131_072, staff_role: operator_role }

  // Check the settings first, since opening the data may upgrade it, and that can't be undone.
  http_config.validate(host)
  with saved_state.Store = saved_state_disk.open(database) {
    cores.each(config.core_count(port), _ => {
      http.serve(
        host,
        port,
        http_config,
        request => sign_in(operators, request),
        api.error_response,
        add_routes,
        store: database.upkeep(),
      )
    })
  }
}
