pub table Screen | title: Str {
  movements      | "1 · Movements"
  clearing       | "2 · Clearing times"
  stages         | "3 · Stages and cycle"
}

pub var screen = Screen.stages

pub fn go_to(chosen: Screen) { @screen = chosen }
