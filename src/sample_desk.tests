// The sample airport's desk, for the tests that change a State without a server.
import server/saved_state { Tx }
import ./desk
import ./group { Group }
import ./party { Party }
import ./samples { at, overnight, sample_airport }
import ./state { State }

// It has the sample tables, and no parties.
pub fn sample_state() -> State {
  var state = State()
  state.set_airport(sample_airport(), at("01T09:00"))
  state
}

// A change that an agent makes. By default it's when an overnight party gets to the hall.
pub fn agent_tx(now: Str = "01T22:30") -> Tx { saved_state.fake_tx("agent", at(now)) }

// Returns the party's id. That comes from `now` alone, so a second party needs another time.
pub fn register_overnight(edit state: State, groups: List<Group>, now: Str = "01T22:30") -> Text {
  var tx = agent_tx(now)
  desk.register(edit state, edit tx, Party { flights: overnight(), groups }).id
}
