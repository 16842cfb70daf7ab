// The rules, each with a small example. The picture of what happens is worked out by the rules.
import ./chart
import ./scene { Scene }

pub data Lesson { title: Text, text: Text, before: Scene, after: Scene }

// Each example is one step to the east.
fn lesson(title: Str, text: Str, picture: Str) -> Lesson {
  before = chart.read_scene(picture, 9) else panic("the chart is faulty")
  Lesson { title, text, before, after: before.after(:east) else panic("the step is refused") }
}

pub const lessons: List<Lesson> = [
  lesson(
    "Mirages keep their distance",
    "Whatever shimmers is a mirage. It copies every step you take, even out into the dunes.",
    "@ . . o . .",
  ),
  lesson(
    "Solid things stop them",
    "A mirage can't move into anything solid, or into another mirage that has been stopped.",
    "@ . . o p #",
  ),
  lesson(
    "What you reach turns real",
    "Get beside a mirage, not just corner to corner, and it's solid for good: a new backstop.",
    "@ . p # . .",
  ),
]
