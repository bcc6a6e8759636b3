import ./helpers { car, junction_of, letters }

test "a clearing time has a direction, and a conflict has none" {
  junction = junction_of([[3]], [(1, 2, 0)])
  expect junction.clearing(1, 2) == 0 and junction.clearing(2, 1) is none
  expect junction.conflict(1, 2) and junction.conflict(2, 1)
  expect not junction.conflict(1, 3)
}

test "a new movement inherits nothing from a removed one" {
  var junction = junction_of([[1], [2]], [(1, 2, 4), (2, 1, 6)])
  junction.remove_movement(1)
  expect junction.free_movement_id() == 1
  junction.put_movement(car(1))
  expect not junction.conflict(1, 2) and junction.stages[0].members.is_empty()
}

test "stages keep their letters, and there are at most eight" {
  var junction = junction_of([[1], [2], [3]], [])
  junction.move_stage(0, 2)
  expect letters(junction) == "BCA"
  junction.remove_stage(1)
  for _ in 0..10 { junction.add_stage() }
  expect letters(junction) == "CABDEFGH"
}

test "movements are listed by mode and then by number" {
  var junction = junction_of([[10, 2]], [])
  junction.put_movement(Movement { ..car(3), label: "K1L" })
  junction.put_movement(Movement { ..car(1), label: "F1", mode: :walking })
  expect junction.listed().map(it => it.label).join(" ") == "K1L K2 K10 F1"
}

test "a junction reads back from JSON, unless it names a movement that it lacks" {
  junction = junction_of([[1], [2]], [(1, 2, 4)])
  text = json.encode(junction)
  expect json.try_decode<Junction>(text) == junction
  expect json.try_decode<Junction>(text.replace(`"members":[2]`, `"members":[9]`)) is none
  expect json.try_decode<Junction>(text.replace("[1,2]", "[1,1]")) is none
}

test "a file is refused for a number out of range, or a stage or a time that it has twice" {
  text = json.encode(junction_of([[1], [2]], [(1, 2, 4)]))
  (good, bad) = each(
    (`"cycle":90`, `"cycle":181`),
    ("[[1,2],4]", "[[1,2],61]"),
    (`"minimum_green":5`, `"minimum_green":4`),
    (`"id":1,"members"`, `"id":0,"members"`),
    ("[[1,2],4]", "[[1,2],14],[[1,2],4]"),
  )
  expect json.try_decode<Junction>(text.replace(good, bad)) is none
}

test "a file says whether greens are stretched, and one from before the switch has it off" {
  older = `{"name":"Old","cycle":90,"movements":[],"clearing_times":[],"stages":[]}`
  var junction = json.decode<Junction>(older)
  expect junction == Junction("Old") and not junction.is_stretched
  junction.is_stretched = true
  expect json.decode<Junction>(json.encode(junction)).is_stretched
}

test "a file has a crossing's head start, which is 0 to 10 s, and is 0 in a file from before them" {
  var junction = junction_of([[1]], [])
  junction.put_movement(Movement { ..car(1), mode: :walking, head_start: 3 })
  text = json.encode(junction)
  for (written, head_start) in [(`,"head_start":0`, 0), (`,"head_start":10`, 10), ("", 0)] {
    opened = json.decode<Junction>(text.replace(`,"head_start":3`, written))
    expect opened.movements[1].head_start == head_start
  }

  for bad in ["11", "-1", "2.5", `"3"`, "null"] {
    expect json.try_decode<Junction>(text.replace(`"head_start":3`, `"head_start":` + bad)) is none
  }

  for mode in ["car", "tram", "bicycle"] {
    expect json.try_decode<Junction>(text.replace("walking", mode)) is none
    expect json.try_decode<Junction>(text.replace("walking", mode).replace(":3", ":0")) is not none
  }
}
