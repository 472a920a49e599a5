// Takes the chance out of a test of the whole server.
import ./game { Seeds }

// Every game is dealt from `seeds`. The first key is 0101…01, the second 0202…02, and so on.
pub shared type RiggedRandom { seeds: Seeds, seeds_drawn: Int = 0, keys_drawn: u8 = 0 }

pub fn RiggedRandom.new(seeds: Seeds) -> RiggedRandom { RiggedRandom { seeds } }

pub RiggedRandom is Random {
  // This relies on how `random_seeds` in state.stet draws: the layout and then the owners, each
  // with the largest limit. Nothing else uses that limit. A test in state.tests checks the order.
  fn below(edit self, limit: Int) -> Int {
    if limit != Int.max_value() { return 0 }
    @seeds_drawn += 1
    if @seeds_drawn % 2 == 1 { @seeds.layout } else { @seeds.owners }
  }

  fn bytes(edit self, count: Int) -> List<u8> {
    @keys_drawn += 1
    List.filled(count, @keys_drawn)
  }
}
