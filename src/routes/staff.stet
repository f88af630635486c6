// An admin gives people their duties.
import error
import json { Json }
import server/http { Later, Request, Response, Staff }
import server/verbs { Verbs }
import /src/access { Duties }
import /src/names { Id }
import /src/state { database }

pub fn add_routes(edit router: http.Router<Text>) {
  router.read("GET /staff", list)
  router.write("PUT /staff/:member", set_duties)
}

data Employee is Json { id: Text, name: Text, is_chef: Bool, is_buyer: Bool, manages: List<Id> }
data Employees is Json { staff: List<Employee> }

fn list(_: Staff<Text>, request: Request) -> Employees {
  rows = database.read(request, state => state.staff.all().to_list())
  accounts = database.members()
  staff = rows.filter_map(((id, duties)) => {
    // Someone who has just closed their account keeps their duties until a job removes them.
    account = try accounts.get(id)
    Duties { is_chef, is_buyer, manages } = duties
    Employee { id, name: account.name, is_chef, is_buyer, manages }
  })

  Employees { staff }
}

data NewDuties is Json { is_chef: Bool = false, is_buyer: Bool = false, manages: List<Id> = [] }

// This goes by id and not by name, since a stranger could sign up with a colleague's name.
fn set_duties(
  admin: Staff<Text>,
  request: Request,
  member: Str,
  body: Later<NewDuties>,
) -> Response {
  database.write(request, admin, (state, tx) => {
    // Once it's parsed, a long `manages` is too large to hold while this waits for the store.
    NewDuties { is_chef, is_buyer, manages } = body.read()
    _ = error.found(tx.members.get(member))
    for branch in manages {
      _ = error.check_field("manages", state.branches.get(branch), "names an unknown branch")
    }

    duties = Duties { is_chef, is_buyer, manages }
    if duties.is_empty() { state.staff.remove(member) } else { state.staff.put(member, duties) }
    http.empty(204)
  })
}
