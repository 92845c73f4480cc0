import ./study { Company }

test "marked words don't crowd out the leads" {
  noises: List<Size> = [9, 0, 9, 9, 0, 0]
  ranking = noises.map(noise => Shift { word: 0, change: 5, trials: [noise] })
  selection = Selection { top: 2, words: [], hide_noise: false, examples: 0 }
  expect selection.places(ranking, []) == [0, 1, 4]
  expect Selection { ..selection, hide_noise: true }.places(ranking, []) == [1, 4]
}

fn neighbors(words: [u32]) -> List<Neighbor> {
  words.map(word => Neighbor { word, similarity: 0.5 })
}

test "examples are chosen for the neighbors that only their period has, if there are any" {
  words = List.filled_by(3, at => Word {
    text: "{at}",
    ids: Both { earlier: u32(10 + at), later: u32(20 + at) },
    counts: Both { earlier: 1, later: 1 },
  })

  earlier = Company { neighbors: [neighbors([1, 2])], trials: [] }
  later = Company { neighbors: [neighbors([1])], trials: [] }
  study = Study { words, company: Both { earlier, later }, ranking: [] }
  expect subject(study, :earlier, 0) == Subject { word: 10, neighbors: [12] }
  expect subject(study, :later, 0) == Subject { word: 20, neighbors: [21] }
}
