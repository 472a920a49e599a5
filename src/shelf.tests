// The swing on each beat, as digits, for a polka that's written as the players see it.
fn chart(shelf: Shelf, symbols: Str) -> Text {
  steps = symbols.char_list().map(symbol => {
    Step.all.first_where(step => step.symbol == "{symbol}") else panic("not a step")
  })

  shelf.swings(Polka { steps }).map(swing => "{swing}").join("")
}

test "stamps at a shelf's own interval build its swing" {
  expect chart(:a, "X.") == "336699999999999999999999"
  expect chart(:b, "X..") == "444888999999999999999999"
  expect chart(:f, "X....") == "555559999999999999999999"
}

test "stamps at another interval calm it" {
  expect chart(:a, "X..") == "330330330330330330330330"
  expect chart(:b, "X.") == "442044204420442044204420"
}

test "a hop builds gently, and calms nothing" {
  expect chart(:d, "o") == "222244446666888899999999"
  expect chart(:a, "o") == "000000000000000000000000"
}

test "left alone, a shelf settles by its stiffness" {
  expect chart(:e, "X...........") == "444422220000444422220000"
  expect chart(each(Shelf.all), each("", ".")) == "000000000000000000000000"
}

// The rules as the players are told them, with beats counted from the start of the swing.
fn model_swings(shelf: Shelf, steps: [Step]) -> List<Int> {
  var swing = 0, started_on = 0, swings = List<Int>()
  for beat in 0..24 {
    step = if steps.is_empty() { Step.rest } else { steps[beat % steps.size] }
    if swing == 0 { started_on = beat }
    if (beat - started_on) % shelf.interval == 0 {
      swing += match step {
        :stamp => 6
        :hop => 3
        :rest => 0
      }

      swing -= shelf.stiffness
    } else if step is :stamp {
      swing -= 2
    }

    swing = swing.clamp(0, 9)
    swings.push(swing)
  }

  swings
}

test "the swings agree with a plain model" (shelf: Shelf, steps: List<Step>) {
  expect shelf.swings(Polka { steps }).map(swing => Int(swing)) == model_swings(shelf, steps)
}
