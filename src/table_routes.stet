// The routes for the airport's tables.
import server/http { Request, Response, SignedIn, Staff }
import server/verbs { Verbs }
import ./airport { Airport }
import ./state { database }

pub fn add_routes(edit router: http.Router<Text>) {
  router.read("GET /tables", (_: SignedIn<Text>) => database.state().airport())
  router.with(
    http.Options { max_body: 2_000_000 },
    // allow(mass-assignment): A supervisor is meant to set every field of the tables.
    group => group.write("PUT /tables", replace_tables),
  )
}

fn replace_tables(caller: Staff<Text>, request: Request, tables: Airport) -> Response {
  database.write(request, caller, (state, _) => {
    state.set_airport(tables)
    http.empty(204)
  })
}
