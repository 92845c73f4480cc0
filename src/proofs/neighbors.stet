// Why the search passes over no pair. Every pair whose earlier word has been screened is tracked:
// either it's settled, or it's pending as a hit in one of that word's lanes. At the end, no hit is
// left.
part of neighbors

spec fn Search.is_sound(self) -> Bool { is_screen_sound(@profiles, @context_count, @sketches) }

// Nothing that was settled has come undone.
spec fn Search.follows(self, earlier: Search<C>) -> Bool {
  @is_sound() == earlier.is_sound()
    and identical(@plan, earlier.plan)
    and @shortlists.follows(earlier.shortlists)
}

// Each member has been settled with each of the later `words`.
spec fn are_settled(shortlists: Shortlists, members: [u32], words: [u32]) -> Bool {
  every member in members {
    every word in words {
      not (member < word < shortlists.bars.size) or shortlists.has_settled(member, word)
    }
  }
}

// There's nothing left to do for these two words.
spec fn Search.is_done(self, member: u32, word: u32) -> Bool {
  not (member < word < @shortlists.bars.size) or @shortlists.has_settled(member, word)
}

spec fn awaits(lane: Lane, member: u32, word: u32, matrix: Matrix) -> Bool {
  lane.members.has(member) and has_hit(lane.hits, member, word, matrix)
}

spec fn is_pending(lanes: [Lane], member: u32, word: u32, matrix: Matrix) -> Bool {
  any lane in lanes { awaits(lane, member, word, matrix) }
}

spec fn Search.is_tracked(self, lanes: [Lane], member: u32, word: u32) -> Bool {
  @is_done(member, word) or is_pending(lanes, member, word, @shortlists.matrix)
}

// No pair that was pending in `before` has been lost.
spec fn Search.keeps_track(self, lanes: [Lane], before: [Lane]) -> Bool {
  not @is_sound() or every member: u32 {
    every word: u32 {
      if is_pending(before, member, word, @shortlists.matrix) { @is_tracked(lanes, member, word) }
    }
  }
}

// The same for one lane.
spec fn Search.keeps_hits(self, lane: Lane, before: Lane) -> Bool {
  lane.group == before.group
    and lane.members == before.members
    and (not @is_sound() or every member in lane.members {
      every word: u32 {
        if has_hit(before.hits, member, word, @shortlists.matrix) {
          @is_done(member, word) or has_hit(lane.hits, member, word, @shortlists.matrix)
        }
      }
    })
}

// The lane has been screened against `words`.
spec fn Search.has_screened(self, lane: Lane, before: Lane, words: [u32]) -> Bool {
  lane.group == before.group
    and lane.members == before.members
    and (not (@is_sound() and is_in_order(words)) or every member in lane.members {
      every word in words {
        @is_done(member, word) or has_hit(lane.hits, member, word, @shortlists.matrix)
      }
    })
}

// Every pair whose earlier word is in one of the `screened` lanes is tracked.
spec fn Search.tracks_all(self, lanes: [Lane], screened: [Lane]) -> Bool {
  not @is_sound() or every lane in screened {
    every member in lane.members {
      every word: u32 { @is_tracked(lanes, member, word) }
    }
  }
}

// The bar is no higher than that of any member that could have a neighbor.
spec fn Search.is_bar_of(self, bar: F32, members: [u32]) -> Bool {
  not @is_sound()
    or bar > 0.0 and every member in members {
      member < @profiles.size
        and (@profiles[member].values.size == 0 or bar <= @shortlists.bars[member])
    }
}

proof fn is_out_of_reach<C: Context>(
  search: Search<C>,
  bar: F32,
  members: [u32],
  member: u32,
  word: u32,
) {
  require search.is_bar_of(bar, members), members.has(member)
  claim if search.is_sound() and word < search.profiles.size {
    similarity = search.shortlists.matrix.between(member, word)
    if similarity < bar and similarity < search.shortlists.bars[word] {
      search.is_done(member, word)
    }
  }
}

// A hit whose bound reaches neither bar can be dropped.
proof fn can_drop<C: Context>(search: Search<C>, bar: F32, members: [u32], hit: Hit) {
  require search.is_bar_of(bar, members)
  claim every member in members {
    if search.is_sound()
        and hit.word < search.profiles.size
        and search.shortlists.matrix.between(member, hit.word) <= hit.bound {
      hit.bound >= min(bar, search.shortlists.bars[hit.word]) or search.is_done(member, hit.word)
    }
  }
}

// `words` has the hit's word, unless no member needs to be measured against it.
spec fn Search.has_hit_word(self, words: [u32], members: [u32], hit: Hit) -> Bool {
  not @is_sound() or words.has(hit.word) or every member in members {
    if @shortlists.matrix.between(member, hit.word) <= hit.bound { @is_done(member, hit.word) }
  }
}

spec fn Search.has_all_hits(self, words: [u32], lane: Lane) -> Bool {
  every hit in lane.hits { @has_hit_word(words, lane.members, hit) }
}

// Each pair that was pending in `before` still is, in `lanes` or in one of the panels.
spec fn are_shared_out(
  before: [Lane],
  lanes: [Lane],
  panels: [List<Lane>],
  matrix: Matrix,
) -> Bool {
  every member: u32 {
    every word: u32 {
      if is_pending(before, member, word, matrix) {
        is_pending_in_any(lanes, panels, member, word, matrix)
      }
    }
  }
}

spec fn is_pending_in_any(
  lanes: [Lane],
  panels: [List<Lane>],
  member: u32,
  word: u32,
  matrix: Matrix,
) -> Bool {
  is_pending(lanes, member, word, matrix)
    or any panel in panels { is_pending(panel, member, word, matrix) }
}

proof fn tracks_batch<C: Context>(search: Search<C>, lanes: [Lane], batch: [Lane], words: [u32]) {
  require lanes.size == batch.size,
    every at, lane in lanes { search.has_screened(lane, batch[at], words) }
  require words.size == search.shortlists.bars.size, every at, word in words { word == at }
  claim search.tracks_all(lanes, batch)
}

proof fn keeps_whole_bound(bound: F32, share: F32) {
  claim share != 1.0 or identical(bound * share, bound)

  if share == 1.0 { prove identical(bound * 1.0, bound) }
}
