pub table Screen | title: Str {
  movements      | "1 · Movements"
  stages         | "2 · Stages and cycle"
}

pub var screen = Screen.stages

pub fn go_to(chosen: Screen) { @screen = chosen }
