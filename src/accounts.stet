// Signing up, logging in and giving out roles. An account is never deleted, since the record refers
// to it.
import error
import json { Json }
import server/account
import server/http { Anyone, NoLimit, Request, Response, SignedIn, Staff }
import server/members
import server/verbs { Verbs }
import ./access { Insider, Role }
import ./paging { Page, Paging }
import ./state { database }

pub fn add_routes(edit router: http.Router<Text>) {
  router.write("POST /logout", log_out)
  router.read("GET /people", list_people)
  router.write("PUT /people/:id/role", set_role)

  // These hash a password, so they get a longer time limit.
  router.with(members.slow, group => {
    group.write("POST /join", join)
    group.write("POST /login", log_in)
    group.write("PUT /password", change_password)
  })
}

// server/members limits the rate of these two itself.
fn join(_: Anyone<NoLimit>, request: Request) -> Response {
  members.sign_up_by_name(request, database)
}

fn log_in(_: Anyone<NoLimit>, request: Request) -> Response {
  members.log_in_by_name(request, database)
}

fn log_out(caller: SignedIn<Text>, request: Request) -> Response {
  members.log_out(request, caller, database)
}

data PasswordForm is Json { old_password: account.Password, password: account.Password }

fn change_password(caller: SignedIn<Text>, request: Request, form: PasswordForm) -> Response {
  members.new_password(request, caller, form.old_password, form.password, database, (_, member) => {
    member.to_response()
  })
}

data PersonView is Json { id: Text, name: Text, role: Role }

fn view_person(member: members.Member) -> PersonView {
  PersonView { id: member.id, name: member.name, role: access.role_of(member.role) }
}

fn list_people(_: Insider, paging: Paging) -> Page<PersonView> {
  page = database.members().list(paging.cursor, paging.limit)
  Page { items: page.items.map(view_person), next: page.next }
}

data RoleForm is Json { role: Role }

// The caller is still an admin when this is saved, and keeps their role, so there's always one.
fn set_role(caller: Staff<Text>, request: Request, id: Str, form: RoleForm) -> Response {
  database.write(request, caller, (state, tx) => {
    if access.is_caller(tx, id) {
      fail error.forbidden("you can't change your own role", code: "outranked")
    }

    // `as_staff` wouldn't cover another admin.
    members.set_role(edit tx, id, form.role.rank, members.allowed_by_app(), database)

    // This comes second, since the stored rules look at the roles that the change leaves.
    access.permit(tx, :administer)
    if form.role is :committee { state.committee.put(id, ()) } else { state.committee.remove(id) }
    http.json_of(200, view_person(error.found(tx.members.get(id))))
  })
}
