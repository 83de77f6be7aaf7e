// The routes that issue and revoke tokens.
import codec
import error
import json { Json }
import server/auth
import server/http { Created, Reply, Request, Response, SignedIn, Staff }
import server/verbs { Verbs }
import ./access { Role }
import ./api { Page, Paging }
import ./boats
import ./scoring/terms { Sail }
import ./state { database, Member, Name, State }

const max_tokens = 5_000

pub fn add_routes(edit router: http.Router<Text>) {
  router.write("POST /series/:series/organizers", appoint_organizer)
  router.write("POST /series/:series/tokens", issue)
  router.read("GET /series/:series/tokens", list)
  router.write("DELETE /series/:series/tokens/:id", revoke)
}

data Holder is Json { name: Name, role: Role, boat: Sail? = none }
  where (role is :competitor) == (boat is not none),
    "needs a boat if, and only if, it's a competitor"

pub data TokenView is Json { id: Text, name: Text, role: Role, boat: Sail? }

fn view(id: Str, member: Member) -> TokenView {
  TokenView { id, name: member.name, role: member.role, boat: member.boat }
}

// Only the token's hash is saved, so this response is the one place where the token is shown.
fn add_member(edit state: State, series: Str, holder: Holder) -> Response {
  (id, token) = (api.random_id(), auth.new_token())
  Holder { name, role, boat } = holder
  member = Member { name, role, boat, token_hash: codec.hex(token.hash) }
  state.members.insert((series, id), member)
  Created(view(id, member)).respond().with_token("token", token)
}

data NewOrganizer is Json { name: Name }

// This gives a series its first organizer, or a new one if the tokens have been lost. It has no
// quota, or an organizer who had used that up could never be replaced.
fn appoint_organizer(
  operator: Staff<Text>,
  request: Request,
  series: Str,
  new: NewOrganizer,
) -> Response {
  database.write(request, operator, (state, _) => {
    if not state.series.has(series) { fail error.not_found() }
    add_member(edit state, series, Holder { name: new.name, role: :organizer })
  })
}

fn issue(caller: SignedIn<Text>, request: Request, series: Str, holder: Holder) -> Response {
  database.write(request, caller, (state, tx) => {
    access.permit(state, tx.user_id, series, :organize)
    if holder.boat is some(sail) { boats.check_entered(state, series, sail) }
    api.check_quota(state.members.count_under(series), max_tokens)
    add_member(edit state, series, holder)
  })
}

fn list(caller: SignedIn<Text>, request: Request, series: Str, paging: Paging) -> Page<TokenView> {
  database.read(request, state => list_reply(state, caller.id, series, paging))
}

pub fn list_reply(state: State, user: Str, series: Str, paging: Paging) -> Page<TokenView> {
  access.permit(state, user, series, :organize)
  members = state.members.all().under(series)
  page = members.page(paging.from, paging.limit, ((_, id), member) => view(id, member))
  Page { items: page.items, next: page.next }
}

fn revoke(caller: SignedIn<Text>, request: Request, series: Str, id: Str) -> Response {
  database.write(request, caller, (state, tx) => {
    access.permit(state, tx.user_id, series, :organize)
    if not state.members.has((series, id)) { fail error.not_found() }
    state.members.remove((series, id))
    http.empty(204)
  })
}
