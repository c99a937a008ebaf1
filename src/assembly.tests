import ./names { Kind }
import ./obj

test "an object and a lone group of the same name are one part, and a material makes none" {
  faces =
    ["g a", "o b", "o a\ng c", "o", "g\nusemtl d", "usemtl e"].map(names => "{names}\nf 1 1 1\n")
  expect listing(obj.parse("v 0 0 0\n" + faces.join(""))) == "2\ta\n1\tb\n1\tc\n2\t\n"
}

test "only backslashes, ASCII controls and invalid bytes are escaped" {
  expect shown("a ~\u{85}ä€\u{10feff}") == "a ~\u{85}ä€\u{10feff}"
  expect shown([0, '\t', 31, '\\', 127]) == `\x00\x09\x1f\x5c\x7f`
  expect shown([0xe2, 0x82, 'a', 0xc0, 0xaf, 0xed, 0xa0, 0x80, 0xc3])
    == `\xe2\x82a\xc0\xaf\xed\xa0\x80\xc3`
}

test "a name can be told from how it's shown" (name: List<u8>) {
  expect shown(name).replace("%", "%25").replace(`\x`, "%").bytes.percent_decode() == name
}

// With so few names, they often recur, and are often shared between kinds.
table Word | text: Str {
  blank    | ""
  hub      | "Hub"
  stud     | "Stud #2"
}

type Corner = Int where 1 <= it <= 8
type Statement = name(Kind, Word) | face([Corner; 3])

const keywords: List<Text> = ["o", "g", "usemtl"]

// README.md's rule for `--part`, slowly and plainly. Vertex n is at (n, 0, 0).
fn plainly_taken_out(statements: [Statement], wanted: [Word]) -> Text {
  var names = [Word.blank; 3], faces = List<([Word; 3], [Corner; 3])>()
  for statement in statements {
    match statement {
      :name(kind, word) => names[Int(kind)] = word
      :face(corners) => if wanted.has(if names[0] is :blank { names[1] } else { names[0] }) {
        faces.push((names, corners))
      }
    }
  }

  used = List.filled_by(8, at => at + 1).filter(n => faces.any(face => face.1.any(c => c == n)))
  var text = used.map(n => "v {n} 0 0\n").join(""), previous = [Word.blank; 3]
  for (words, corners) in faces {
    for kind, word in words {
      if word != previous[kind] { text.add("{keywords[kind]} {word.text}".trim() + "\n") }
    }

    previous = words
    numbers = corners.map(corner => "{used.count(n => n <= corner)}").join(" ")
    text.add("f {numbers}\n")
  }

  text
}

test "parts are taken out as by a plain model" (statements: List<Statement>, wanted: List<Word>) {
  var text = List.filled_by(8, at => "v {at + 1} 0 0\n").join("")
  for statement in statements {
    text.add(match statement {
      :name(kind, word) => "{keywords[Int(kind)]} {word.text}\n"
      :face([a, b, c]) => "f {a} {b} {c}\n"
    })
  }

  mesh = obj.parse(text)
  parts = wanted.filter_map(word => parts_by_name(mesh).get(word.text.bytes))
  expect obj.format(take_out(mesh, Set.of(parts))) == plainly_taken_out(statements, wanted)
}
