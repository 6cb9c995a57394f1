import ./samples { heard }

fn barn_fire() -> Page { pages.parse("urgent 8/1 Barn fire")[0] }

fn taken_in_turn(found: [Finding], round: Round) -> List<Int> {
  var free = Pool(found), taken = List<Int>()
  while free.take_for(barn_fire(), round) is some(index) { taken.push(index) }
  taken
}

test "an ok page fits only with the same address, function and text" {
  found = heard(
    :ok,
    "8/1 Barn fire; 8/1 Barn; 8/2 Barn fire; 9/1 Barn fire; 8/1 Barn fires; 8/1 Barn fire",
  )
  expect taken_in_turn(found, :whole) == [0, 5]
  expect taken_in_turn(found, :partial) == []
}

test "a damaged page fits with none, some or all of the text, and the earliest goes first" {
  status: Status = each(:cut_off, :unconfirmed)
  found = heard(status, "8/1 Ba; 8/1 Barn fire; 8/1; 8/1 Barn fires; 8/1 fire; 8/2; 9/1; 8/1 Ba")
  expect taken_in_turn(found, :partial) == [0, 1, 2, 7]
  expect taken_in_turn(found, :whole) == []
}

test "text with no address fits nothing" {
  found = [Finding { start: 0, end: 128, status: :no_address, text: "Barn fire" }]
  expect taken_in_turn(found, each(Round.all)) == []
}

test "a repeat is a page that's still free, and fits in either round" {
  found = heard(:ok, "8/1 Barn fire; 8/1 Barn fire; 8/1 Barn; 8/1 Barn fire")
    + heard(:cut_off, "8/1 Barn; 8/1 Born")
  var free = Pool(found)
  expect free.take_for(barn_fire(), :whole) == 0
  expect free.repeats_of([barn_fire()]) == [false, true, false, true, true, false]
}
