// The ways that the command can fail, each with its exit code and its message.
import ./planner { NoPlan }

pub type Failure =
  | no_plan(NoPlan)
  | bad_input(Text)
  | not_written(Text)  // the report or the record

pub fn Failure.exit_code(self) -> u8 {
  match self {
    :no_plan(_) => 1
    :bad_input(_) => 2
    :not_written(_) => 3
  }
}

pub fn Failure.message(self) -> Text {
  match self {
    :no_plan(why) => no_plan_text(why)
    :bad_input(message) | :not_written(message) => message
  }
}

fn no_plan_text(why: NoPlan) -> Text {
  match why {
    :impossible(obstacles) => "no layout is possible:\n{bullets(obstacles)}"
    :not_found(faults) => "no layout was found. In the closest attempt:\n{bullets(faults)}\n"
      + "Ease one of those limits, or search for longer with --effort."
  }
}

fn bullets(items: [Text]) -> Text { items.map(item => "  - {item}").join("\n") }
