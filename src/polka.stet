// The shared dance: a short run of steps that repeats, one step to a beat.

pub const beats_per_dance = 24
pub const remembered_steps = 6

// `push` is what a step adds to a shelf's swing when it's on time, and `calm` is what it takes away
// when it isn't.
pub table Step | symbol: Str | push: Size | calm: Size {
  stamp        | "X"         | 6          | 2
  hop          | "o"         | 3          | 0
  rest         | "."         | 0          | 0
}

pub data Polka { steps: List<Step> = [] }

// Until somebody adds a step, the neighbors stand still.
pub fn Polka.step_on(self, beat: Size) -> Step {
  if @steps.is_empty() { :rest } else { @steps[beat % @steps.size] }
}

pub fn Polka.followed_by(self, more: [Step]) -> Polka { Polka { steps: @steps + more } }

// What the band carries into the next round.
pub fn Polka.remembered(self) -> Polka { Polka { steps: copy @steps.last_items(remembered_steps) } }

test "the polka repeats" {
  polka = Polka { steps: [:stamp, :rest] }.followed_by([:hop])
  expect List.filled_by(7, beat => polka.step_on(beat).symbol).join("") == "X.oX.oX"
  expect Polka {}.step_on(5) == :rest
}

test "the band remembers the newest six steps" {
  six = Polka { steps: [:hop, :rest, :rest, :hop, :rest, :stamp] }
  expect Polka { steps: [:stamp, :stamp] }.followed_by(six.steps).remembered() == six
  expect Polka { steps: [:hop] }.remembered().steps == [:hop]
}
