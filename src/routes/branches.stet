// The group's branches.
import json { Json }
import server/http { Anyone, Request, Response, Staff }
import server/verbs { Verbs }
import /src/branches { Branch }
import /src/names { Id, Name }
import /src/state { database }

pub fn add_routes(edit router: http.Router<Text>) {
  router.read("GET /branches", list)
  router.write("PUT /branches/:branch", save)
}

data Listed is Json { id: Text, name: Text }
data Branches is Json { branches: List<Listed> }

fn list(_: Anyone, request: Request) -> Branches {
  database.read(request, state => {
    Branches {
      branches: state.branches.all().map(row => Listed { id: row.key(), name: row.value().name }),
    }
  })
}

data Named is Json { name: Name }

fn save(admin: Staff<Text>, request: Request, branch: Id, body: Named) -> Response {
  database.write(request, admin, (state, _) => {
    if not state.branches.update(branch, saved => { saved.name = body.name }) {
      state.branches.insert(branch, Branch { name: body.name })
    }

    http.empty(204)
  })
}
