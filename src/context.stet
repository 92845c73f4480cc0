// A context is a word that's common enough to describe others. Nearly every corpus has few enough
// of them for a u16, which takes less time and memory, so code that stores many works with either.
import ./page { Page, escape }

pub trait Context: Plain {
  from_number(number: u32) -> Self
  number(self) -> u32

  // Puts a page's words in `out`, with `limit` for each that's too rare to be a context.
  read(page: Page, limit: Self, edit out: [Self])
}

pub fn fits_u16(context_count: Size) -> Bool { context_count <= escape }

pub u16 is Context {
  fn from_number(number: u32) -> u16 { u16(number) }
  fn number(self) -> u32 { self }

  fn read(page: Page, limit: u16, edit out: [u16]) { limit_codes(page.codes, limit, edit out) }
}

simd fn limit_codes(codes: [u16], limit: u16, edit out: [u16]) {
  require out.size == codes.size

  for index, code in codes { out[index] = min(code, limit) }
}

pub u32 is Context {
  fn from_number(number: u32) -> u32 { number }
  fn number(self) -> u32 { self }

  fn read(page: Page, limit: u32, edit out: [u32]) {
    for index, word in page.words() { out[index] = min(word, limit) }
  }
}
