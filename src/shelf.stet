// How the shelves swing when the polka is danced.
import ./polka { Polka, Step, beats_per_dance }

pub const max_swing = 9  // Here the shelf knocks against the wall.

pub type Swing = Int where 0 <= it <= max_swing
pub type Interval = Size where it >= 2

// A shelf rocks once in every `interval` beats, and loses `stiffness` from its swing each time.
// These were tuned by simulated games, so that no shelf is a safe place for a whole game.
pub table Shelf | interval: Interval | stiffness: Size {
  a             | 2                  | 3
  b             | 3                  | 2
  c             | 3                  | 2
  d             | 4                  | 1
  e             | 4                  | 2
  f             | 5                  | 1
}

pub fn Shelf.letter(self) -> Text { @name.upper_ascii() }

// `beats_to_wait` is how many beats have to pass before a step is on time again.
data Motion { swing: Swing = 0, beats_to_wait: Size = 0 }

// A still shelf has no rhythm yet, so any step is on time for it.
fn Motion.is_on_time(self) -> Bool { @swing == 0 or @beats_to_wait == 0 }

fn Motion.after(self, step: Step, interval: Interval, stiffness: Size) -> Motion {
  // A well-timed stamp builds the swing, and any other stamp calms it.
  claim if step is :stamp and @is_on_time() and stiffness < step.push {
    result.swing > @swing or result.swing == max_swing
  }

  claim if step is :stamp and not @is_on_time() { result.swing < @swing }
  claim if step is :rest { result.swing <= @swing }

  if @is_on_time() {
    swing = (@swing + step.push - stiffness).clamp(0, max_swing)
    Motion { swing, beats_to_wait: interval - 1 }
  } else {
    Motion { swing: max(@swing - step.calm, 0), beats_to_wait: @beats_to_wait - 1 }
  }
}

// The shelf's swing on each beat of one dance. It starts still.
pub fn Shelf.swings(self, polka: Polka) -> List<Swing> {
  claim result.size == beats_per_dance

  swings_with(@interval, @stiffness, polka)
}

fn swings_with(interval: Interval, stiffness: Size, polka: Polka) -> List<Swing> {
  var motion = Motion {}, swings = List<Swing>()
  for beat in 0..beats_per_dance {
    invariant swings.size == beat  // This shows that the list can't fill up, so the call returns.

    motion = motion.after(polka.step_on(beat), interval, stiffness)
    swings.push(motion.swing)
  }

  swings
}

pub proof fn like_shelves_swing_alike(one: Shelf, other: Shelf, polka: Polka) {
  require one.interval == other.interval, one.stiffness == other.stiffness

  claim one.swings(polka) == other.swings(polka)
}

// No shelf is too stiff for a stamp to build its swing.
claim every shelf: Shelf { shelf.stiffness < Step.stamp.push }
