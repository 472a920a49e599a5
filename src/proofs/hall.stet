// Lemmas for hall_secrecy.stet.
part of hall

proof fn views_agree(one: Hall, other: Hall, viewer: Seat?) {
  require look_alike(one, other, viewer)

  claim names_of(one.members) == names_of(other.members)
  claim if one.game is some(game) and other.game is some(other_game) and viewer is some(seat) {
    game.seen_by(seat) == other_game.seen_by(seat)
  }
}

proof fn computers_agree(one: Hall, other: Hall, viewer: Seat) {
  require look_alike(one, other, viewer)

  claim one.highest_computer() == other.highest_computer()
  claim one.free_number() == other.free_number()

  prove every number: Int { one.has_number(number) == other.has_number(number) }
}

proof fn plays_agree(one: Hall, other: Hall, viewer: Seat, seat: Seat, play: Play) {
  require look_alike(one, other, viewer)

  claim if one.game is some(game) and other.game is some(other_game) {
    game.reply_to(seat, play) == other_game.reply_to(seat, play)
      and if game.after(seat, play) is some(next) {
        other_game.after(seat, play) is some(other_next)
          and next.is_over == other_next.is_over
          and differ_only_in_secrets(next, other_next, viewer)
            == reveal_the_same(next, other_next, viewer)
      }
  }

  if one.game is some(game) and other.game is some(other_game) {
    a_play_keeps_secrets(game, other_game, viewer, seat, play)
  }
}

proof fn turns_agree(
  before: Hall,
  other_before: Hall,
  one: Hall,
  other: Hall,
  viewer: Seat,
  seat: Seat,
  play: Play,
  now: MonotonicTime,
) {
  require look_alike(before, other_before, viewer)
  require has_played(before, one, seat, play, now), has_played(other_before, other, seat, play, now)

  claim (one.game is none) == (other.game is none) and one.turn_began == other.turn_began
  claim if one.game is some(game) and other.game is some(other_game) {
    differ_only_in_secrets(game, other_game, viewer) == reveal_the_same(game, other_game, viewer)
  }

  plays_agree(before, other_before, viewer, seat, play)
}
