import ./obj

test "an object and a lone group of the same name are one part, and a material makes none" {
  faces =
    ["g a", "o b", "o a\ng c", "o", "g\nusemtl d", "usemtl e"].map(names => "{names}\nf 1 1 1\n")
  expect listing(obj.parse("v 0 0 0\n" + faces.join(""))) == "2\ta\n1\tb\n1\tc\n2\t\n"
}

test "only backslashes, ASCII controls and invalid bytes are escaped" {
  expect shown("a ~\u{85}ä€\u{10feff}") == "a ~\u{85}ä€\u{10feff}"
  expect shown([0, '\t', 31, '\\', 127]) == `\x00\x09\x1f\x5c\x7f`
  expect shown([0xe2, 0x82, 'a', 0xc0, 0xaf, 0xed, 0xa0, 0x80, 0xc3])
    == `\xe2\x82a\xc0\xaf\xed\xa0\x80\xc3`
}

test "a name can be told from how it's shown" (name: List<u8>) {
  expect shown(name).replace("%", "%25").replace(`\x`, "%").bytes.percent_decode() == name
}
