test "the crystal follows the room slowly, and its drift follows the crystal" {
  var oscillator = Oscillator(), noise = random.new(1)
  expect oscillator.drift() == 1_800

  oscillator.room = 450
  for _ in 0..100 { oscillator.tick(edit noise) }
  expect oscillator.temperature == 350 and 1_198 <= oscillator.drift() <= 1_202

  for _ in 0..500 { oscillator.tick(edit noise) }
  expect oscillator.temperature == 450 and 598 <= oscillator.drift() <= 602
}
