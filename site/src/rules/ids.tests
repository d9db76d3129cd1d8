expect code_of(RowId { number: 7 }) == "L0007" and code_of(RowId { number: 12345 }) == "L12345"
expect code_of(RowId { prefix: "AK", number: 43 }) == "AK0043"
expect id_of("ABCD0043") == RowId { prefix: "ABCD", number: 43 }

test "a code is only read as it's printed, with one to four capitals" {
  expect id_of(each("", "AK", "0043", "ak0043", "ŁK0043", "ABCDE0043", "AK43", "AK 0043")) is none
}

test "an L is written as its number, and any other identifier as its code" {
  ids = [RowId { number: 43 }, RowId { prefix: "AK", number: 43 }]
  expect ids.map(id => json.encode(id.stand_in())) == ["43", `"AK0043"`]
}

expect typed_prefix("aK") == "AK" and typed_prefix("zzzz") == "ZZZZ"

test "a prefix has no digits, spaces or accents" {
  expect typed_prefix(each("", "A1", "ŁK", "ABCDE", " AK", "A-", "ß", "ı")) is none
}
