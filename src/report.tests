test "marked words don't crowd out the leads" {
  noises: List<Size> = [9, 0, 9, 9, 0, 0]
  ranking = noises.map(noise => Shift { word: 0, change: 5, trials: [noise] })
  selection = Selection { top: 2, words: [], hide_noise: false, examples: 0 }
  expect selection.places(ranking, []) == [0, 1, 4]
  expect Selection { ..selection, hide_noise: true }.places(ranking, []) == [1, 4]
}
