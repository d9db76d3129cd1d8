// A row's identifier: the prefix of the writer who added it, and a number from their count.
import json { Json }

pub type Prefix = Text where 1 <= it.size <= 4 and it.bytes.all(letter => letter is 'A'..='Z')

// A browser starts with this one, and every row had it before writers could choose.
pub const first_prefix: Prefix = "L"

pub fn typed_prefix(typed: Str) -> Prefix? {
  claim (result is not none)
    == (1 <= typed.size <= 4 and every letter in typed.bytes { letter is 'a'..='z' | 'A'..='Z' })

  Prefix.of(typed.upper_ascii())
}

pub data RowId { number: Int, prefix: Prefix = first_prefix }
pub RowId is Ordered

// The identifier that writers and actors see, and that a recording is filed under.
pub fn code_of(id: RowId) -> Text { "{id.prefix}{id.number.zero_pad(4)}" }

pub proof fn ids_print_differently(a: RowId, b: RowId) {
  claim (code_of(a) == code_of(b)) == (a.prefix == b.prefix and a.number == b.number)
}

pub fn id_of(code: Str) -> RowId? {
  claim every id: RowId { (result == id) == (code_of(id) == code) }

  letters = code.bytes.find_where(byte => byte is not 'A'..='Z') else code.size
  id = RowId { prefix: try Prefix.of(code[..letters]), number: try code[letters..].to_int() }
  if code_of(id) == code { id } else { none }
}

pub fn first_repeat(ids: [RowId]) -> RowId? {
  claim (result is none) == (every later in 0..ids.size {
    every earlier in 0..later { ids[earlier] != ids[later] }
  })

  var seen = Set<RowId>()
  for id in ids {
    if not seen.add(id) { return id }
  }

  none
}

// In JSON, L0043 is the number 43, as it has always been, and AK0043 is "AK0043".
pub type WrittenId = number(Int) | code(Text)
pub WrittenId is Json { tag = :untagged }

pub RowId is StandIn {
  is_lossless = true

  fn stand_in(self) -> WrittenId {
    if @prefix == first_prefix { :number(@number) } else { :code(code_of(self)) }
  }

  fn from_stand_in(take written: WrittenId) -> RowId? {
    claim every id: RowId {
      if identical(id.stand_in(), written) { result == id }
    }

    match written {
      :number(number) => RowId { number }
      :code(code) => id_of(code)
    }
  }
}
