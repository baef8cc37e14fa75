// What the page is sent about the barn that's on the board.
import ./barn { Barn }
import ./changes { Entry }
import ./frames { Frame }

// Everyone who is mentioned in a frame or its log, by their id.
pub data Names { by_id: Map<Text, Text> }

// An invitation may be withdrawn after a timber was handed to that person.
pub fn Names.name(self, id: Str) -> Text { @by_id.get(id) else "Someone who left" }

// `latest` is the end of the log, with the newest entry first.
pub data Board { barn_id: Text, barn: Barn, frame: Frame, latest: List<Entry>, names: Names }

// What someone was looking at when they acted, so that the server can tell them what they missed.
pub data Version { barn_id: Text, revision: Size }

pub fn Board.version(self) -> Version { Version { barn_id: @barn_id, revision: @frame.revision } }

// The code of a refusal that tells someone what they missed, up to this revision.
pub fn clash_code(revision: Size) -> Text { "clash-{revision}" }

// The revision in such a code, or none for any other refusal.
pub fn told_up_to(code: Text?) -> Size? {
  Size.of(try (try (try code).strip_prefix("clash-")).to_int())
}
