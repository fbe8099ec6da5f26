import ./spelling { chord }

test "what the page saves is read back as it was" {
  var saved = sample()
  saved.add(tuning.for_chord(chord("C"), Setting {}))
  saved.add(Tuning { setting: Setting {} })
  saved.cards.remove(1)
  expect from_saved(json.encode(saved)) == saved
}
