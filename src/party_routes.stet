// The routes for parties and their passes. All of the staff may use them.
import json { Json }
import server/http { Request, Response, SignedIn }
import server/verbs { Verbs }
import ./airport { Id, Label }
import ./desk
import ./group { Group, Traveler }
import ./layover { Flight, Flights }
import ./papers { Documents }
import ./party { Party }
import ./state { database }
import ./views { PartyView }

pub fn add_routes(edit router: http.Router<Text>) {
  router.read("GET /parties/:id", show)
  router.with(http.Options { max_body: 2_000_000 }, group => group.write("POST /parties", register))
}

fn show(_: SignedIn<Text>, request: Request, id: Str) -> PartyView {
  database.read(request, state => views.of_party(id, desk.find(state, id)))
}

// A child is listed under an adult, so there's no way to register one alone.
data NewChild { id: Id, name: Label, documents: Documents }
data NewAdult { id: Id, name: Label, documents: Documents, children: List<NewChild> = [] }
data NewParty is Json { arrival: Flight, departure: Flight, adults: List<NewAdult> }

fn NewAdult.group(self) -> Group {
  children =
    @children.map(child => Traveler { id: child.id, name: child.name, documents: child.documents })
  Group(Traveler { id: @id, name: @name, documents: @documents }, children)
}

fn register(caller: SignedIn<Text>, request: Request, new: NewParty) -> Response {
  flights = Flights { arrival: new.arrival, departure: new.departure }
  party = Party { flights, groups: new.adults.map(adult => adult.group()) }
  database.write(request, caller, (state, tx) => {
    id = desk.register(edit state, edit tx, party)
    http.json_of(201, views.of_party(id, desk.find(state, id)))
  })
}
