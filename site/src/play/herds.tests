import codec
import sha256
import ../point { point }
import ../puzzle/puzzle { deal }

test "a herd's code reads back as that herd" (herd: Herd) {
  expect Herd.from_code(herd.code()) == herd
}

expect Herd.from_code("3") == Herd.chapter(:square)
expect Herd.from_code("wild-5-1234") == Herd.wild(5, 1234)

expect Herd.from_code(each("", "0", "8", "wild-5", "wild-9-1", "wild-5--1", "wild-5-4294967296"))
  is none

fn digest(text: Str) -> Text { codec.hex(sha256.sha256(text))[..8] }

// Sums up the herd that a code deals: its plain, where it starts and is solved, and each zebra's
// shape and coat. It rounds away the last bits of a float, which no player could see.
fn fingerprint(code: Str) -> (Text, Text, Text) {
  puzzle = deal((Herd.from_code(code) else panic("no such herd")).recipe())
  var places = "", coats = ""
  for pose in puzzle.start + puzzle.solution {
    places.add("{pose.x} {pose.y} {pose.tilt} {pose.is_flipped};")
  }

  for body in puzzle.bodies {
    for y in -140..140 by 3 {
      for x in -140..140 by 3 {
        place = point(F64(x), F64(y))
        if body.depth.at(place) <= 0.0 {
          coats.add(" ")
        } else {
          coats.add(if body.stripes.at(place) > 0.0 { "#" } else { "." })
        }
      }
    }
  }

  ("{puzzle.plain.width}x{puzzle.plain.height}", digest(places), digest(coats))
}

// Saved games and shared links hold only a code, so these are the herds that players already have.
// If one changes, mend the dealing and not this table. A new way to deal needs a new kind of code.
test fingerprint {
  "1"                 => ("660x440", "dab23328", "2b9ef5ff")
  "2"                 => ("840x560", "5cd3583c", "ac3d7926")
  "3"                 => ("840x560", "be6881ff", "b6e05e91")
  "4"                 => ("930x620", "5b8403dc", "cfc5c74a")
  "5"                 => ("930x620", "51f002c6", "429efca5")
  "6"                 => ("1080x720", "37ccf08d", "1d623d4c")
  "7"                 => ("1080x720", "f6957450", "d239d76b")
  "wild-2-0"          => ("660x440", "948fef18", "f0d98a00")
  "wild-3-999999"     => ("840x560", "21845840", "6b9dd976")
  "wild-4-31337"      => ("840x560", "d260c4f6", "b9c9e4b6")
  "wild-5-1234"       => ("930x620", "b935d639", "ef1f92d3")
  "wild-6-4294967295" => ("930x620", "49ffa3c3", "913460ce")
  "wild-7-500000"     => ("1080x720", "7a0d3569", "aa5534fc")
  "wild-8-42"         => ("1080x720", "25e351e7", "4a92115c")

  // One of these zebras needs 105 tries to find room, which is among the most in 4,000 herds.
  "wild-8-1625"       => ("1080x720", "8f1c8572", "27587ef0")
}
