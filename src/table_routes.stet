// The routes for the airport's tables, and the job that brings passes into line with new ones, or
// with another party's promise.
import server/http { Request, Response, SignedIn, Staff }
import server/jobs
import server/saved_state { Tx }
import server/verbs { Verbs }
import ./airport { Airport }
import ./desk
import ./state { State, database }

pub fn add_routes(edit router: http.Router<Text>) {
  router.read("GET /tables", (_: SignedIn<Text>) => database.state().airport())
  router.background(() => jobs.when_due(database, s => s.reviews.times(it => it.due), review))
  router.with(
    http.Options { max_body: 2_000_000 },
    // allow(mass-assignment): A supervisor is meant to set every field of the tables.
    group => group.write("PUT /tables", replace_tables),
  )
}

fn replace_tables(caller: Staff<Text>, request: Request, tables: Airport) -> Response {
  database.write(request, caller, (state, tx) => {
    desk.set_tables(edit state, tx, tables)
    http.empty(204)
  })
}

fn review(edit state: State, edit tx: Tx, party: Str) { _ = desk.review(edit state, tx, party) }
