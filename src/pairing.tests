import ./samples { heard }

fn partners(file: Str, found: [Finding]) -> List<Size?> { pair(pages.parse(file), found).partners }

test "urgent pages choose first, and a heard page counts only once" {
  found = heard(each(:ok, :cut_off), "8 Go; 8 Go; 8 Go")
  expect partners("routine 8 Go\nurgent 8 Go\nroutine 8 Go\nurgent 8 Go", found) == [2, 0, none, 1]
}

test "a whole page is taken rather than an earlier damaged one, which is left for another" {
  found = heard(:cut_off, "8 Barn") + heard(:ok, "8 Barn fire")
  expect pair(pages.parse("urgent 8 Barn fire"), found)
    == Pairing { partners: [1], repeats: [true, false] }
  expect partners("urgent 8 Barn fire\nroutine 8 Barn dance", found) == [1, 0]
}

test "the earliest damaged page is taken, even if that leaves another page with none" {
  expect partners("urgent 8 Barn fire\nurgent 8 Brush fire", heard(:cut_off, "8 B; 8 Barn"))
    == [0, none]
}
