// The routes for the list of required fields, which an admin sets and everyone may read.
import json { Json }
import server/http { Request, Response, SignedIn, Staff }
import server/verbs { Verbs }
import ./required { RequiredField, RequiredFields }
import ./state { database, Requirements }

pub fn add_routes(edit router: http.Router<Text>) {
  router.read("GET /required-fields", show)
  router.write("PUT /required-fields", replace_all)
}

data NewList is Json { fields: RequiredFields }
data ListView is Json { fields: List<RequiredField> }

fn show(_: SignedIn<Text>, request: Request) -> ListView {
  database.read(request, state => ListView { fields: state.required_fields() else [] })
}

fn replace_all(admin: Staff<Text>, request: Request, new: NewList) -> Response {
  database.write(request, admin, (state, _) => {
    if state.required_fields() != some(new.fields) {
      state.requirements.insert(state.requirements_version() + 1, Requirements {
        fields: new.fields,
      })
    }

    http.json_of(200, ListView { fields: new.fields })
  })
}
