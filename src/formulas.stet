// The routes by which staff supply the formulas.
import error
import json { Json }
import server/http { Anyone, Request, Response, Staff }
import server/verbs { Verbs }
import ./matching { Formulas, Matcher }
import ./state { database }
import ./sweeps

pub fn add_routes(edit router: http.Router<Text>) {
  router.read("GET /formulas", show)

  // allow(mass-assignment): staff set every field of the formulas.
  router.write("PUT /formulas", put)
}

fn show(_: Anyone) -> Formulas { error.found(database.state().formulas) }

// This has the shape of every other refusal.
data Refusal is Json { error: Text, message: Text, field: Text? }

fn put(staff: Staff<Text>, request: Request, formulas: Formulas) -> Response {
  Matcher(formulas).try_out() catch bad {
    refusal = Refusal { error: "bad_formula", message: bad.message, field: bad.field }

    return http.json(400, json.encode(refusal))
  }

  database.write(request, staff, (state, tx) => {
    if state.formulas != some(formulas) {
      state.formulas = formulas
      sweeps.everything(edit state, tx.now)
    }

    http.json_of(200, formulas)
  })
}
