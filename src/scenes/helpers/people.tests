// The travelers whom scenes register, as a request lists them.
import json
import /src/papers { Document, Permits }
import /src/samples { passport, permit }

pub data Child is json.Json { id: Text, name: Text, documents: List<Document> }

pub data Adult is json.Json {
  id: Text,
  name: Text,
  documents: List<Document>,
  children: List<Child> = [],
}

pub fn adult(id: Str, document: Document) -> Adult { Adult { id, name: id, documents: [document] } }

// Ann needs no permit. Her child has one for a single entry, unless they're given another document.
pub fn family(kids_document: Document = passport("VISA", [permit("V1")])) -> Adult {
  kid = Child { id: "kid", name: "Kid", documents: [kids_document] }
  Adult { ..adult("ann", passport("FREE")), children: [kid] }
}

// An adult and their children, each with a passport of their own that needs no permit.
pub fn canadians(id: Str, children: [Str] = []) -> Adult {
  own = passport("CAN", number: id.upper_ascii())
  Adult { ..adult(id, own), children: children.map(it => canadian_child(it)) }
}

pub fn canadian_child(id: Str) -> Child {
  Child { id, name: id, documents: [passport("CAN", number: id.upper_ascii())] }
}

pub fn ann_and_bo() -> List<Adult> { [canadians("ann"), canadians("bo")] }

pub fn ann_raj_and_bo() -> List<Adult> { [canadians("ann", ["raj"]), canadians("bo")] }

pub fn raj() -> Child { canadian_child("raj") }

pub fn indian_raj(permits: Permits = []) -> Child {
  Child { ..raj(), documents: [passport("IND", permits)] }
}

// Eve as her first party lists her.
pub fn eve() -> Adult { adult("eve", passport("IND", [permit("V1")], number: "X1")) }

// Eve as another party lists her. There she enters on a second passport, which needs no permit.
pub fn eve_again() -> Adult {
  Adult { ..eve(), documents: [passport("CAN", number: "Y1"), eve().documents[0]] }
}
