// Logging in, and the analysts' accounts. Nobody can sign up, since anyone with an account can
// spend the budgets.
import error
import json { Json }
import server/account
import server/http { Anyone, NoLimit, Request, Response, SignedIn, Staff }
import server/members
import server/verbs { Verbs }
import ./state { database }

pub fn add_routes(edit router: http.Router<Text>) {
  router.write("POST /logout", log_out)
  router.write("DELETE /analysts/:name", remove_analyst)

  // These hash a password, so they get a longer time limit.
  router.with(members.slow, group => {
    group.write("POST /login", log_in)
    group.write("POST /password", change_password)
    group.write("POST /analysts", add_analyst)
  })
}

// server/members limits the attempts itself.
fn log_in(_: Anyone<NoLimit>, request: Request) -> Response {
  members.log_in_by_name(request, database)
}

fn log_out(caller: SignedIn<Text>, request: Request) -> Response {
  members.log_out(request, caller, database)
}

data PasswordChange is Json { old_password: account.Password, new_password: account.Password }

fn change_password(caller: SignedIn<Text>, request: Request, change: PasswordChange) -> Response {
  members.new_password(
    request,
    caller,
    change.old_password,
    change.new_password,
    database,
    (_, member) => member.to_response(),
  )
}

data NewAnalyst is Json { name: Text, password: Text }

fn add_analyst(officer: Staff<Text>, request: Request, new: NewAnalyst) -> Response {
  hash = members.hash_password(new.password, database)
  database.write(request, officer, (_, tx) => {
    analyst = members.add_account(edit tx, new.name, hash, database)

    // Otherwise an analyst whose name is an email address couldn't be found by it, to be removed.
    if analyst.unconfirmed {
      members.confirm_address(
        edit tx,
        analyst.id,
        analyst.name,
        members.as_staff(officer),
        database,
      )
    }

    http.json(201, json.object().put("name", analyst.name).finish())
  })
}

fn remove_analyst(officer: Staff<Text>, request: Request, name: Str) -> Response {
  database.write(request, officer, (_, tx) => {
    analyst = error.found(tx.members.by_name(name))
    members.remove_account(edit tx, analyst.id, members.as_staff(officer), database)
    http.empty(204)
  })
}
