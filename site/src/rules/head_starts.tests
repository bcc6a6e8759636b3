import ./example { example }
import ./helpers { junction_of, with_head_start }

fn head_starts_of(junction: Junction, label: Str) -> List<Size> {
  id = junction.labeled(label) else panic("the test names one of its own movements")
  List.filled_by(junction.stages.size, at => head_start_in(junction, at, id))
}

// C to D takes 6 s, of which K3 needs 4 before F1. D to A takes 12 s, and R1 needs 9 before F2.
test "a head start is cut to what the clearing times leave of its changeover" {
  asked = each(0..=10)
  expect head_starts_of(with_head_start(example(), "F1", asked), "F1") == [0, 0, min(asked, 2), 0]
  expect head_starts_of(with_head_start(example(), "F2", asked), "F2") == [0, 0, 0, min(asked, 3)]
}

test "a head start waits for the end of a green that shares no stage with it, but for no other" {
  var junction = with_head_start(junction_of([[1], [2, 3], [4]], [(1, 2, 4), (2, 1, 4)]), "K3", 10)
  expect head_starts_of(junction, "K3") == [4, 0, 0]
  for id in [1, 3] { junction.place(id, 2) }
  expect head_starts_of(junction, "K3") == [10, 0, 0]
}
