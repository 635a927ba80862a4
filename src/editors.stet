// The routes by which the admin appoints and dismisses editors.
import error
import server/http { Request, Response }
import server/members
import server/verbs { HasRole, Verbs }
import ./state { admin_role, database, editor_role }

pub fn add_routes(edit router: http.Router<Text>) {
  router.write("PUT /editors/:name", appoint)
  router.write("DELETE /editors/:name", dismiss)
}

fn appoint(admin: HasRole<Text, admin_role>, request: Request, name: Str) -> Response {
  set_role(admin, request, name, editor_role)
}

fn dismiss(admin: HasRole<Text, admin_role>, request: Request, name: Str) -> Response {
  set_role(admin, request, name, 0)
}

fn set_role(admin: HasRole<Text, admin_role>, request: Request, name: Str, role: Int) -> Response {
  database.write(request, admin.caller, (_, tx) => {
    member = error.found(tx.members.by_name(name))
    if member.role >= admin_role { fail error.conflict("that's an admin", code: "is_admin") }
    members.set_role(edit tx, member.id, role, members.allowed_by_app(), database)
    http.empty(204)
  })
}
