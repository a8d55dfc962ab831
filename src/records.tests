import ./reader
import ./statements { Mistake }

fn rewritten(text: Str) -> Text { write(read_record(text).map(line => line.entry)) }

test "a handwritten record is read, and written in the saved form" {
  text = "\u{feff}# as found\r\ncable a length=07.50m b R1 J\tR2 ports=01,5\n\n"
    + "cord a length=1000m outlet=3 strip=P  # gray\n  mounted a at=100 rack=R1"
  expect read_record(text).map(line => line.number) == [2, 4, 5]
  expect rewritten(text) == """
    cable a b R1 J R2 ports=1,5 length=7.5m
    cord a strip=P outlet=3 length=1000m
    mounted a rack=R1 at=100

    """
  expect read_record(each("", "\n# nothing yet\n")) == []
}

test "a connector is written last, and only if the line named one" {
  expect rewritten(
    "cord a plug=C19 strip=P outlet=3 length=1m\ncable a b type=sas ports=1,5 length=2m"
  ) == "cord a strip=P outlet=3 length=1m plug=C19\ncable a b ports=1,5 length=2m type=sas\n"
}

// A room may have that many, so a saved record may name them.
test "an outlet or a port may be past the millionth" {
  text = "cord a strip=P outlet=1000001 length=0m\ncable a b ports=1,9300000 length=0.001m\n"
  expect rewritten(text) == text
}

const two_ports = "expected two whole numbers from 1, such as 1,5"

const mistakes: List<(Text, Text)> = [
  ("rack R height=1U rise=0m", "a line can't begin with 'rack', only with: mounted, cord, cable"),
  ("mounted a b rack=R at=1", "mounted takes one name"),
  ("mounted a rack=R", "mounted needs at="),
  ("mounted a rack=R at=0", "at=0: expected a whole number from 1, up to 1,000,000"),
  ("mounted a rack=R at=1 height=1U", "mounted has no setting height="),
  ("cord a strip= outlet=1 length=1m", "strip= needs a value"),
  ("cord a strip=P outlet=0 length=1m", "outlet=0: expected a whole number from 1"),
  (
    "cord a strip=P outlet=1 length=1000.001m",
    "length=1000.001m: expected a length such as 0.6m, up to 1,000 m",
  ),
  ("cable a ports=1,1 length=1m", "cable takes two devices, and then its stops"),
  ("cable a a ports=1,2 length=1m", "cable takes two different devices"),
  ("cable a b R ports=1,1 length=1m", "a route has at least two stops, or none within a rack"),
  ("cable a b ports=1 length=1m", "ports=1: {two_ports}"),
  ("cable a b ports=1,0 length=1m", "ports=1,0: {two_ports}"),
  ("cable a b ports=1,2,3 length=1m", "ports=1,2,3: {two_ports}"),
  ("cable a b ports=1,1", "cable needs length="),
  ("cable a b ports=1,1 length=1m type=", "type= needs a value"),
  ("cable a b ports=1,1 length=1m plug=C13", "cable has no setting plug="),
  ("cord a strip=P outlet=1 length=1m type=C13", "cord has no setting type="),
]

test "a malformed line is reported with its number" {
  (line, message) = each(mistakes)
  expect read_record("# first\n{line}") fails mistake and mistake == Mistake { line: 2, message }
}

test "a room file has no use for a record's lines" {
  keyword = each("mounted", "cord", "cable")
  known = "feed, rack, strip, junction, tray, device, link, pair, stock, cabling"
  expect reader.read_room("{keyword} a") fails mistake
    and mistake.message == "a line can't begin with '{keyword}', only with: {known}"
}
