// What scenes read from a reply.
import server/scenarios { Reply }

// The path of each item in one of a reply's lists.
fn items(reply: Reply, list: Str) -> List<Text> {
  List.filled_by(reply.int_at("{list}.size"), i => "{list}.{i}")
}

// One field of each item in a list.
pub fn column(reply: Reply, list: Str, field: Str) -> List<Text> {
  items(reply, list).map(item => reply.text_at("{item}.{field}"))
}

pub fn path_of(party: Reply) -> Text { "/parties/{party.text_at("id")}" }

pub fn bed_path(party: Reply, traveler: Str) -> Text { "{path_of(party)}/travelers/{traveler}/bed" }

// A refusal's status and code, as in "409 too_late".
pub fn status_and_code(reply: Reply) -> Text { "{reply.status()} {reply.text_at("error")}" }

// The ids in a list of parties.
pub fn listed(reply: Reply) -> List<Text> { column(reply, "parties", "id") }

// The areas of one traveler's passes, with spaces between them.
pub fn areas(party: Reply, traveler: Int = 0) -> Text {
  column(party, "travelers.{traveler}.passes", "area").join(" ")
}

// One traveler's passes in March 2027, as in "hotel 01T18:30 02T04:20".
pub fn periods(party: Reply, traveler: Int = 0) -> List<Text> {
  items(party, "travelers.{traveler}.passes").map(pass => period(party, pass))
}

fn period(reply: Reply, path: Str) -> Text {
  ["area", "from", "until"]
    .map(field => reply.text_at("{path}.{field}").replace("2027-03-", "").replace(":00.000Z", ""))
    .join(" ")
}

// One traveler's booking, written as `periods` writes a pass, or "" if they have none.
pub fn bed(party: Reply, traveler: Int = 0) -> Text {
  if not party.json_at("travelers.{traveler}").contains(`"bed":`) { return "" }
  period(party, "travelers.{traveler}.bed")
}

pub fn needs(party: Reply, traveler: Int = 0) -> Text {
  party.json_at("travelers.{traveler}.needs")
}

// Each traveler's needs, with spaces between them.
pub fn all_needs(party: Reply) -> Text {
  items(party, "travelers").map(traveler => party.json_at("{traveler}.needs")).join(" ")
}

// Each change in a reply, as in "ann amended 1".
pub fn changes(reply: Reply, list: Str = "changes") -> List<Text> {
  items(reply, list).map(change => {
    number = reply.int_at("{change}.pass.number")
    "{reply.text_at("{change}.traveler")} {reply.text_at("{change}.action")} {number}"
  })
}
