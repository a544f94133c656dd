test "the player isn't told to call back a cap that's at the back already" {
  journey = Journey.new(1)
  expect advice(8, journey) == "Press I to call them back."
  expect advice(9, journey) == "Fly wide and level, in mid-sky, to let them rest."
}
