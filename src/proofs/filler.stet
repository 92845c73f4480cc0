// What a filler means. A cursor follows it a byte at a time, and keeps its place in the file that
// the page came from. `Page.new` proves that every step agrees with the file, and `Page.restore`
// that it writes just what the cursor passes.
part of page

spec data Cursor {
  offset: Int,          // in the file
  word: Int,            // the words that have been passed
  edges: Int,           // the edge marks that have been passed
  is_after_mark: Bool,  // The next byte is the size of a run.
  is_valid: Bool,       // Every step so far agreed with the file.
}

// The words from `first` up to `end` are heads in normal form, with one space between.
spec fn is_run(origin: Origin, first: Int, end: Int) -> Bool {
  (text, spans) = (origin.text.bytes, origin.spans)
  0 <= first < end <= spans.size
    and (every at in first..end {
      spans[at].start < spans[at].end <= text.size
        and origin.variants.word_at(text, spans[at]) == spelling_at(text, spans[at])
    })
    and every at in first + 1..end {
      spans[at].start == spans[at - 1].end + 1 and text.get(spans[at - 1].end) == ' '
    }
}

// The cursor is where its next sentence starts, or where its current one ends.
spec fn is_at_edge(origin: Origin, cursor: Cursor) -> Bool {
  origin.sentences.get(cursor.edges / 2) is some(sentence)
    and if cursor.edges % 2 == 0 {
      cursor.offset == sentence.start
        and cursor.word == words_before(origin.sizes, cursor.edges / 2)
    } else {
      cursor.offset == sentence.end
    }
}

spec fn agrees(origin: Origin, cursor: Cursor, byte: u8) -> Bool {
  if cursor.is_after_mark {
    byte < edge_mark
      and is_run(origin, cursor.word, cursor.word + byte)
      and origin.spans[cursor.word].start == cursor.offset
  } else if byte == edge_mark {
    is_at_edge(origin, cursor)
  } else {
    byte > edge_mark or origin.text.bytes.get(cursor.offset) == byte
  }
}

spec fn step(origin: Origin, cursor: Cursor, byte: u8) -> Cursor {
  next = Cursor {
    ..cursor,
    is_after_mark: false,
    is_valid: cursor.is_valid and agrees(origin, cursor, byte),
  }

  if cursor.is_after_mark {
    Cursor {
      ..next,
      word: cursor.word + byte,
      offset: origin.spans.get(cursor.word + byte - 1)?.end else 0,
    }
  } else if byte == run_mark {
    Cursor { ..next, is_after_mark: true }
  } else if byte == skip_mark {
    Cursor { ..next, word: cursor.word + 1 }
  } else if byte == edge_mark {
    Cursor { ..next, edges: cursor.edges + 1 }
  } else {
    Cursor { ..next, offset: cursor.offset + 1 }
  }
}

spec fn cursor_at(offset: Int, word: Int, edges: Int) -> Cursor {
  Cursor { offset, word, edges, is_after_mark: false, is_valid: true }
}

spec fn follow(origin: Origin, filler: [u8]) -> Cursor {
  decreases filler.size

  if filler.size == 0 { return cursor_at(origin.start(), 0, 0) }
  step(origin, follow(origin, filler[..filler.size - 1]), filler[filler.size - 1])
}

spec fn count_edges(filler: [u8]) -> Int { filler.count(byte => byte == edge_mark) }

proof fn adds_byte(origin: Origin, filler: [u8], byte: u8) {
  claim follow(origin, filler + [byte]) == step(origin, follow(origin, filler), byte)
}

// No byte of UTF-8 is a mark, so a piece of the file stands for itself.
proof fn adds_text(origin: Origin, filler: [u8], from: Int, to: Int, word: Int, edges: Int) {
  require 0 <= from <= to <= origin.text.size,
    follow(origin, filler) == cursor_at(from, word, edges)
  decreases to - from
  claim follow(origin, filler + origin.text.bytes[from..to]) == cursor_at(to, word, edges)

  text = origin.text.bytes
  if from < to {
    adds_text(origin, filler, from, to - 1, word, edges)
    prove text[to - 1] < edge_mark by { prove is_utf8(text) }
  }
}

proof fn takes_step(origin: Origin, filler: [u8], at: Int) {
  require follow(origin, filler).is_valid, 0 <= at < filler.size
  decreases filler.size - at
  claim follow(origin, filler[..at + 1]) == step(origin, follow(origin, filler[..at]), filler[at])
  claim follow(origin, filler[..at + 1]).is_valid

  if at + 1 < filler.size { takes_step(origin, filler, at + 1) }
}

proof fn counts_edges(origin: Origin, filler: [u8], at: Int) {
  require follow(origin, filler).is_valid, 0 <= at <= filler.size
  decreases at
  claim follow(origin, filler[..at]).edges == count_edges(filler[..at])

  if at > 0 {
    counts_edges(origin, filler, at - 1)
    takes_step(origin, filler, at - 1)
  }
}

// Counting a mask's bits counts the edge marks that it was made from.
proof fn counts_bits(mask: u64, block: [u8]) {
  require block.size <= 64, every k in 0..64 { has_bit(mask, k) == (block.get(k) == edge_mark) }
  decreases block.size
  claim mask.count_ones() == count_edges(block)

  if block.size == 0 {} else {
    drops_bit(mask)
    counts_bits(mask >> 1, block[1..])
  }
}

proof fn drops_bit(mask: u64) {
  claim mask.count_ones() == (mask >> 1).count_ones() + Int(has_bit(mask, 0)) by bits
  claim every k in 0..64 { has_bit(mask >> 1, k) == has_bit(mask, k + 1) } by bits
}
