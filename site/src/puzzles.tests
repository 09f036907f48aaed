// Links and saved games hold only a puzzle's number and level. These tests record what those have
// opened since the page was published, so if one fails, a change has given people another puzzle.
// Undo that change. Don't record the new answer.
import codec
import sha256
import ./land/atlas { Atlas, GlacierNumber }
import ./rules/bedrock { Bedrock }
import ./rules/deal { Level }

fn dealt(land: Atlas, level: Level) -> Bedrock {
  var trip = deal.deal(land.glacier, level, land.number)
  trip.finish()
  trip.findings()?.bedrock else panic("the game is over")
}

fn describe(land: Atlas, rock: Bedrock) -> Text {
  var parts = List<Text>()
  for valley, outcrop in rock {
    if outcrop is some(it) {
      parts.push("{it.grade.name} {it.color.name} {land.name(valley)}")
    }
  }

  parts.join(", ")
}

fn outcrops(number: GlacierNumber, level: Level) -> Text {
  land = Atlas(number)
  describe(land, dealt(land, level))
}

test outcrops {
  1, :stroll     => "rich red Echo, small blue Nettle"
  1, :trek       => "rich red Dove, fair blue Raven, fair blue Yarrow"
  1, :survey     => "fair blue Cairn, small red Fox, rich red Gale, small blue Pika, rich blue Zephyr"
  9, :stroll     => "small red Echo, small blue Hare"
  9, :trek       => "fair blue Jay, small red Vole, rich blue Yarrow"
  9, :survey     => "fair blue Crow, fair red Echo, fair blue Ibex, small blue Owl, rich red Yarrow"
  99999, :stroll => "small blue Dove, fair red Elk"
  99999, :trek   => "rich blue Cairn, fair blue Elk, small red Quartz"
  99999, :survey => "rich blue Birch, small blue Fox, small red Lark, small red Lynx, fair blue Nettle"
}

// A small change to the guide, or to when a map is thrown back, moves only one puzzle in dozens.
const many_numbers: List<GlacierNumber> = List.filled_by(60, at => 1 + at * 1693)

fn fingerprint(lines: [Text]) -> Text { codec.hex(sha256.sha256(lines.join("\n"))[..8]) }

// A saved game names its stops by their reaches' numbers, so the order matters too.
fn describe_reaches(land: Atlas) -> Text {
  List.filled_by(59, reach => "{land.name(reach)} {land.glacier.total(reach)}").join(", ")
}

test "sixty glaciers have the junctions and supplies that they always had" {
  set_time_limit(120s)
  expect fingerprint(many_numbers.map(number => describe_reaches(Atlas(number))))
    == "b50ad8968d9be4b6"
}

test "sixty glaciers have the outcrops that they always had, at each level" {
  set_time_limit(120s)
  (level, recorded) = each(
    (Level.stroll, "d7270f8a44b11ed4"),
    (Level.trek, "5e9e15f8816e5ad6"),
    (Level.survey, "026e05352a95a440"),
  )
  expect fingerprint(many_numbers.map(number => outcrops(number, level))) == recorded
}
