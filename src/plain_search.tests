import ./profile { Profile }
import ./shortlists { Neighbor }

// The slow and obvious search, which rounds just as the real one does.
pub fn plain_nearest(
  profiles: [Profile<u32>],
  contexts: Size,
  limit: Size,
) -> List<List<Neighbor>> {
  var lists = List.filled(profiles.size, List<Neighbor>())
  for a, earlier in profiles {
    var dense = List.filled(contexts, F32(0))
    for at, context in earlier.contexts { dense[context] = earlier.values[at] }
    for b in a + 1..profiles.size {
      var sum = 0.0
      for at, context in profiles[b].contexts {
        sum += F64(profiles[b].values[at]) * F64(dense[context])
      }

      similarity = F32(sum)
      if similarity == 0.0 { continue }
      lists[a].push(Neighbor { word: u32(b), similarity })
      lists[b].push(Neighbor { word: u32(a), similarity })
    }
  }

  lists.map(list => list.sorted_by(neighbor => -neighbor.similarity).first_items(limit).list())
}
