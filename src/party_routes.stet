// The routes for parties and their passes, which all of the staff may use, and the job that notices
// a missed flight.
import error
import json { Json }
import server/http { Request, Response, SignedIn }
import server/jobs
import server/saved_state { Tx }
import server/verbs { Verbs }
import ./airport { Id, Label, invalid }
import ./beds { Booking }
import ./desk
import ./group { Group }
import ./layover { Flight, Flights }
import ./papers { DocumentId, Documents }
import ./party { Party }
import ./state { State, database, minute_of, supervisor }
import ./traveler { Need, Traveler }
import ./views { EventView, PartySummary, PartyView }

pub fn add_routes(edit router: http.Router<Text>) {
  router.read("GET /parties", list)
  router.read("GET /parties/:id", show)
  router.read("GET /parties/:id/history", show_history)
  router.read("GET /beds", show_beds)
  router.background(
    () => jobs.when_due(database, s => s.parties.times(it => it.missed), miss_flight)
  )

  // At the largest sizes these take seconds, and a party that was taken has to be able to go on.
  // The limit is just under the 30 s for which a request lasts, or another write waits.
  router.with(http.Options { max_body: 2_000_000, cpu: 25s }, group => {
    group.write("POST /parties", register)
    group.write("DELETE /parties/:id", close)
    group.write("POST /parties/:id/rebook", rebook)
    group.write("POST /parties/:id/scans", scan)
    group.write("PUT /parties/:id/travelers/:traveler/documents", set_documents)
    group.write("PUT /parties/:id/travelers/:traveler/adult", hand_over)
    group.write("POST /parties/:id/travelers/:traveler/children", add_child)
    group.write("PUT /parties/:id/travelers/:traveler/bed", book_beds)
    group.write("DELETE /parties/:id/travelers/:traveler/bed", give_up_beds)
  })
}

fn miss_flight(edit state: State, edit tx: Tx, id: Str) {
  desk.note_missed_flight(edit state, tx, id)
}

fn show(_: SignedIn<Text>, request: Request, id: Str) -> PartyView {
  database.read(request, state => views.of_party(id, desk.find(state, id)))
}

type PageSize = Int where 1 <= it <= 200
data Search is http.Query { need: Need?, beds_in: Id?, from: Text = "", limit: PageSize = 50 }
data Parties is Json { parties: List<PartySummary>, next: Text? }

// The soonest departure comes first.
fn list(_: SignedIn<Text>, request: Request, search: Search) -> Parties {
  database.read(request, state => {
    page = match (search.need, search.beds_in) {
      (some(_), some(_)) => fail invalid("beds_in", "can't be given with need")
      (none, some(area)) => state.parties
        .all_by(it => it.beds_in)
        .under(area)
        .page(search.from, search.limit, (id, party) => views.summary(id, party))
      (some(need), none) => state.parties
        .all_by(it => it.need)
        .under(need.name)
        .page(search.from, search.limit, (id, party) => views.summary(id, party))
      (none, none) => state.parties
        .all_by(it => it.departure)
        .page(search.from, search.limit, (id, party) => views.summary(id, party))
    }

    Parties { parties: page.items, next: page.next }
  })
}

data BedsWanted is http.Query { from: Moment, until: Moment }
data AreaBeds { area: Id, beds: Int, free: Int }
data Beds is Json { areas: List<AreaBeds> }

fn show_beds(_: SignedIn<Text>, request: Request, wanted: BedsWanted) -> Beds {
  if wanted.until <= wanted.from { fail invalid("until", "isn't after from") }
  from = max(wanted.from, minute_of(Clock.now()))
  database.read(request, state => {
    areas = state.airport().areas.filter(area => area.beds > 0).map(area => AreaBeds {
      area: area.id,
      beds: area.beds,
      free: area.beds - state.most_booked(area.id, from, wanted.until),
    })

    Beds { areas }
  })
}

data Wanted is http.Query { from: Text = "", limit: PageSize = 50 }
data History is Json { events: List<EventView>, next: Text? }

fn show_history(_: SignedIn<Text>, request: Request, id: Str, wanted: Wanted) -> History {
  database.read(request, state => {
    if not state.parties.has(id) { fail error.not_found() }
    page = state.history.all()
      .under(id)
      .page(wanted.from, wanted.limit, (_, event) => views.of_event(event))
    History { events: page.items, next: page.next }
  })
}

// A child is listed under an adult, so there's no way to register one alone.
data NewChild is Json { id: Id, name: Label, documents: Documents }
data NewAdult { id: Id, name: Label, documents: Documents, children: List<NewChild> = [] }
data NewParty is Json { arrival: Flight, departure: Flight, adults: List<NewAdult> }

fn NewChild.traveler(self) -> Traveler { Traveler { id: @id, name: @name, documents: @documents } }

fn NewAdult.group(self) -> Group {
  children = @children.map(child => child.traveler())
  Group(Traveler { id: @id, name: @name, documents: @documents }, children)
}

fn register(caller: SignedIn<Text>, request: Request, new: NewParty) -> Response {
  flights = Flights { arrival: new.arrival, departure: new.departure }
  database.write(request, caller, (state, tx) => {
    party = Party { flights, groups: new.adults.map(adult => adult.group()) }
    http.json_of(201, views.of_outcome(desk.register(edit state, edit tx, party)))
  })
}

data Rebooking is Json { arrival: Flight?, departure: Flight? }

fn rebook(caller: SignedIn<Text>, request: Request, id: Str, sent: Rebooking) -> Response {
  database.write(request, caller, (state, tx) => {
    http.json_of(
      200,
      views.of_outcome(desk.rebook(edit state, tx, id, sent.arrival, sent.departure)),
    )
  })
}

// At the border, `shown` has a document for everyone in the group, by their ids. It never has one
// for anyone else.
data Scan is Json { traveler: Id, pass: Int, shown: Map<Id, DocumentId> = Map() }

fn scan(caller: SignedIn<Text>, request: Request, id: Str, sent: Scan) -> Response {
  database.write(request, caller, (state, tx) => {
    http.json_of(
      200,
      views.of_outcome(desk.scan(edit state, tx, id, sent.traveler, sent.pass, sent.shown)),
    )
  })
}

data NewDocuments is Json { documents: Documents }

fn set_documents(
  caller: SignedIn<Text>,
  request: Request,
  id: Str,
  traveler: Str,
  sent: NewDocuments,
) -> Response {
  database.write(request, caller, (state, tx) => {
    http.json_of(
      200,
      views.of_outcome(desk.set_documents(edit state, tx, id, traveler, sent.documents)),
    )
  })
}

data Handover is Json { adult: Id }

fn hand_over(
  caller: SignedIn<Text>,
  request: Request,
  id: Str,
  traveler: Str,
  sent: Handover,
) -> Response {
  database.write(request, caller, (state, tx) => {
    http.json_of(200, views.of_outcome(desk.hand_over(edit state, tx, id, traveler, sent.adult)))
  })
}

fn add_child(
  caller: SignedIn<Text>,
  request: Request,
  id: Str,
  traveler: Str,
  sent: NewChild,
) -> Response {
  database.write(request, caller, (state, tx) => {
    http.json_of(
      200,
      views.of_outcome(desk.add_child(edit state, tx, id, traveler, sent.traveler())),
    )
  })
}

fn book_beds(
  caller: SignedIn<Text>,
  request: Request,
  id: Str,
  traveler: Str,
  sent: Booking,
) -> Response {
  database.write(request, caller, (state, tx) => {
    http.json_of(200, views.of_outcome(desk.set_beds(edit state, tx, id, traveler, sent)))
  })
}

fn give_up_beds(caller: SignedIn<Text>, request: Request, id: Str, traveler: Str) -> Response {
  database.write(request, caller, (state, tx) => {
    http.json_of(200, views.of_outcome(desk.set_beds(edit state, tx, id, traveler, none)))
  })
}

// Only `inside=true` means anything. Any other value is ignored, as an unknown parameter is.
data Closure is http.Query { inside: List<Text> = [] }

fn close(caller: SignedIn<Text>, request: Request, id: Str, closure: Closure) -> Response {
  even_if_inside = closure.inside.has("true")
  if even_if_inside and caller.role < supervisor {
    fail error.forbidden("Only a supervisor may close a party with people in the country.")
  }

  database.write(request, caller, (state, tx) => {
    desk.close(edit state, tx, id, even_if_inside)
    http.empty(204)
  })
}
