// Proves that nothing in a player's view depends on who else owns the standing plates. Each proof
// compares two games that differ only in that. No code calls this.
part of game

// The two games have the same owner for each plate that the viewer may know about: their own, the
// broken ones, and at the end all of them.
pub spec fn reveal_the_same(one: Game, other: Game, viewer: Int) -> Bool {
  one.owners.size == other.owners.size and every index, plate in one.board.plates {
    spec is_own = one.owners[index] == viewer or other.owners[index] == viewer
    if is_own or plate.place is :broken or one.is_over { one.owners[index] == other.owners[index] }
  }
}

pub spec fn differ_only_in_secrets(one: Game, other: Game, viewer: Int) -> Bool {
  one.players == other.players
    and one.board == other.board
    and one.polka == other.polka
    and one.round == other.round
    and one.is_over == other.is_over
    and one.turns_taken == other.turns_taken
    and reveal_the_same(one, other, viewer)
}

// Nothing but the owners comes from their seed, so the layout says nothing about them.
pub proof fn a_deal_keeps_secrets(names: [Text], seeds: Seeds, other_seeds: Seeds, viewer: Seat) {
  require min_players <= names.size <= max_players, seeds.layout == other_seeds.layout

  claim if Game.new(names, seeds) returns one and Game.new(names, other_seeds) returns other {
    differ_only_in_secrets(one, other, viewer) == reveal_the_same(one, other, viewer)
  }
}

pub proof fn a_view_keeps_secrets(one: Game, other: Game, viewer: Seat) {
  require differ_only_in_secrets(one, other, viewer)

  claim one.seen_by(viewer) == other.seen_by(viewer)
}

// Anyone's play gets the same refusal or the same dance in both games. Afterward, the viewer can
// only tell them apart by an owner who is no longer a secret.
pub proof fn a_play_keeps_secrets(one: Game, other: Game, viewer: Seat, seat: Seat, play: Play) {
  require differ_only_in_secrets(one, other, viewer)

  claim one.reply_to(seat, play) == other.reply_to(seat, play)
  claim if one.after(seat, play) is some(next) {
    other.after(seat, play) is some(other_next)
      and next.is_over == other_next.is_over
      and differ_only_in_secrets(next, other_next, viewer)
        == reveal_the_same(next, other_next, viewer)
  }

  if one.after(seat, play) is some(next) and other.after(seat, play) is some(other_next) {
    prove next.board == other_next.board
    if reveal_the_same(next, other_next, viewer) {
      scores_keep_secrets(next, other_next, viewer)
      prove next.players == other_next.players
    }
  }
}

// Everyone has three plates, so a score follows from whose plates have broken.
proof fn scores_keep_secrets(one: Game, other: Game, viewer: Seat) {
  require one.board == other.board, reveal_the_same(one, other, viewer)

  claim every seat in 0..one.players.size {
    survivors(one.board, one.owners, seat) == survivors(other.board, other.owners, seat)
  } by {
    everyone_has_three_plates(one, seat)
    everyone_has_three_plates(other, seat)
  }
}
