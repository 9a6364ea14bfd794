// Snapshot files for tests. To change one, change its fields. A field that's none is left out.
import json { Json }
import ./snapshot { Snapshot }

pub const aurora_json: [u8] = embed "../examples/aurora.json"

// Unless a test changes `taken`, "now" is Friday at 09:00.
pub data File is Json {
  taken: Text = "2027-01-08T08:59:01Z",
  machines: Int,
  running: List<Running> = [],
  waiting: List<Waiting> = [],
  maintenance: List<Window> = [],
}

pub data Running is Json {
  id: Text,
  user: Text? = none,
  on: Text,
  started: Text,
  limit: Text,
  typical: Text? = none,
}

pub data Waiting is Json {
  id: Text,
  user: Text? = none,
  machines: Int = 1,
  limit: Text = "1h",
  typical: Text? = none,
  after: List<Text> = [],
  not_before: Text? = none,
  held: Bool = false,
}

pub data Window is Json { name: Text? = none, on: Text? = none, start: Text, end: Text }

// Takes a time such as "12:00" or "12:00:01", in UTC.
pub fn friday(time: Str) -> Text {
  if time.size == "12:00".size { "2027-01-08T{time}:00Z" } else { "2027-01-08T{time}Z" }
}

pub fn File.text(self) -> Text { json.encode(self) }

pub fn File.snapshot(self) -> Snapshot { Snapshot.parse(@text()) }

pub fn pipeline() -> File {
  File {
    machines: 8,
    running: [
      Running { id: "prep", on: "1-2", started: friday("08:00"), limit: "3h", typical: "2h" },
    ],
    waiting: [
      Waiting { id: "sim", machines: 4, limit: "2h", typical: "1h", after: ["prep"] },
      Waiting { id: "plot", limit: "30m", after: ["sim"] },
      Waiting { id: "all", machines: 8 },
    ],
  }
}
