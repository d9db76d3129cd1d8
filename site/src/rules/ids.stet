// A row's identifier: the prefix of the writer who added it, and a number from their count.
import json { Json }

pub type Prefix = Text where 1 <= it.size <= 4 and it.bytes.all(letter => letter is 'A'..='Z')

// A browser starts with this one, and every row had it before writers could choose.
pub const first_prefix: Prefix = "L"

pub fn typed_prefix(typed: Str) -> Prefix? {
  claim (result is not none)
    == (1 <= typed.size <= 4 and every letter in typed.bytes { letter is 'a'..='z' | 'A'..='Z' })

  Prefix.of(typed.upper_ascii())
}

pub data RowId { number: Int, prefix: Prefix = first_prefix }
pub RowId is Ordered

// The identifier that writers and actors see, and that a recording is filed under.
pub fn code_of(id: RowId) -> Text { "{id.prefix}{id.number.zero_pad(4)}" }

pub proof fn ids_print_differently(a: RowId, b: RowId) {
  claim (code_of(a) == code_of(b)) == (a.prefix == b.prefix and a.number == b.number)
}

pub fn id_of(code: Str) -> RowId? {
  claim every id: RowId { (result == id) == (code_of(id) == code) }

  letters = code.bytes.find_where(byte => byte is not 'A'..='Z') else code.size
  id = RowId { prefix: try Prefix.of(code[..letters]), number: try code[letters..].to_int() }
  if code_of(id) == code { id } else { none }
}

// A row, a recording or a batch's line.
pub trait Identified { identifier(self) -> read RowId }

pub fn has_unique_ids<T: Identified>(items: [T]) -> Bool { first_repeat(items) is none }

// Returns the position of the first item whose identifier has come before. It uses no Set, since
// Story's claims call it, and the prover can't assume that a call which allocates will return.
pub fn first_repeat<T: Identified>(items: [T]) -> Size? {
  for later, item in items {
    if items[..later].any(other => other.identifier() == item.identifier()) { return later }
  }

  none
}

// In JSON, L0043 is the number 43, as it has always been, and AK0043 is "AK0043".
pub type WrittenId = number(Int) | code(Text)
pub WrittenId is Json { tag = :untagged }

pub RowId is StandIn {
  is_lossless = true

  fn stand_in(self) -> WrittenId {
    if @prefix == first_prefix { :number(@number) } else { :code(code_of(self)) }
  }

  fn from_stand_in(take written: WrittenId) -> RowId? {
    claim every id: RowId {
      if identical(id.stand_in(), written) { result == id }
    }

    match written {
      :number(number) => RowId { number }
      :code(code) => id_of(code)
    }
  }
}
