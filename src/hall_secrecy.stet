// Proves that nothing which a hall tells a player depends on who else owns the standing plates, or
// on another seat's key, which would show its plates. Each function has the same thing happen in
// two halls that differ only in those, and compares what the player is told. No code calls this.
// Add a function here for each new method of Hall.
part of hall

import ./game {
  a_play_keeps_secrets, a_view_keeps_secrets, differ_only_in_secrets, reveal_the_same,
}

// The halls are the same, apart from owners and keys that are a secret from the viewer. The viewer
// is none once their seat has gone, which only happens between games.
spec fn look_alike(one: Hall, other: Hall, viewer: Seat?) -> Bool {
  one.hall_name == other.hall_name
    and one.turn_time == other.turn_time
    and differ_only_in_keys(one.members, other.members, viewer)
    and one.turn_began == other.turn_began
    and one.last_game_ended == other.last_game_ended
    and one.seat_changes == other.seat_changes
    and one.rested_at == other.rested_at
    and match one.game {
      none => other.game is none
      some(game) => other.game is some(other_game)
        and viewer is some(seat)
        and differ_only_in_secrets(game, other_game, seat)
    }
}

spec fn differ_only_in_keys(members: [Member], others: [Member], viewer: Seat?) -> Bool {
  members.size == others.size and every seat, member in members {
    member.name == others[seat].name
      and member.presence == others[seat].presence
      and member.rejoins == others[seat].rejoins
      and (seat != viewer or member.key == others[seat].key)
  }
}

// The halls differ in an owner that the viewer is entitled to know.
spec fn differ_openly(one: Hall, other: Hall, viewer: Seat) -> Bool {
  one.game is some(game)
    and other.game is some(other_game)
    and not reveal_the_same(game, other_game, viewer)
}

// A play may rightly show the viewer an owner, by breaking a plate or by ending the game.
spec fn is_revealed(one: Hall, other: Hall, viewer: Seat) -> Bool {
  (one.game is none and other.game is none) or differ_openly(one, other, viewer)
}

// Whoever holds the viewer's seat hears the same text, and the halls still look alike.
spec fn tell_the_same(
  one: Hall,
  other: Hall,
  viewer: Seat?,
  first: [Notice],
  second: [Notice],
) -> Bool {
  look_alike(one, other, viewer)
    and if viewer is some(seat) and one.members.get(seat)?.presence is some(:here(client)) {
      heard_by(client, first) == heard_by(client, second)
    }
}

type Outcome<E> = told(List<Notice>) | refused(E)

fn outcome<E>(event: fn() -> List<Notice> fails E) -> Outcome<E> {
  :told(event() catch refusal { return :refused(refusal) })
}

// Either both halls tell the viewer the same, or both give the same refusal and still look alike.
spec fn answer_the_same<E>(
  one: Hall,
  other: Hall,
  viewer: Seat?,
  first: Outcome<E>,
  second: Outcome<E>,
) -> Bool {
  match (first, second) {
    (:told(notices), :told(other_notices)) =>
      tell_the_same(one, other, viewer, notices, other_notices)
    else => look_alike(one, other, viewer) and identical(first, second)
  }
}

spec fn both_work<E>(first: Outcome<E>, second: Outcome<E>) -> Bool {
  first is :told(_) and second is :told(_)
}

// When a seat goes, the later ones close up. A viewer whose own seat goes is left with none.
fn seat_after(viewer: Seat, freed: Seat?) -> Seat? {
  gone = freed else return viewer
  if gone == viewer { none } else if gone < viewer { viewer - 1 } else { viewer }
}

pub proof fn looking_keeps_secrets(one: Hall, other: Hall, viewer: Seat, client: ClientId) {
  require look_alike(one, other, viewer)
  require viewer < one.members.size, one.members[viewer].presence == :here(client)

  claim if one.look(client) returns first and other.look(client) returns second { first == second }
  claim one.polka() == other.polka()  // This is all that a rehearsal uses.

  views_agree(one, other, viewer)
}

// Whether a hall waits, closes, lets a computer play or sends someone home gives nothing away.
pub proof fn closing_keeps_secrets(
  one: Hall,
  other: Hall,
  viewer: Seat,
  last_line: MonotonicTime,
  now: MonotonicTime,
) {
  require look_alike(one, other, viewer)

  claim one.is_deserted() == other.is_deserted()
  claim one.is_computers_turn() == other.is_computers_turn()
  claim one.is_abandoned(now) == other.is_abandoned(now)
  claim one.is_too_quiet(last_line, now) == other.is_too_quiet(last_line, now)
  claim one.clients() == other.clients()
}

pub fn joining_keeps_secrets(
  edit one: Hall,
  edit other: Hall,
  viewer: Seat,
  client: ClientId,
  name: Name,
  key: Str,
  other_key: Str,
  now: MonotonicTime,
) -> ProofOnly<Bool> fails nothing {
  proved require look_alike(one, other, viewer), viewer != one.members.size or key == other_key
  claim result

  proof computers_agree(one, other, viewer)
  displaced = if one.members.size < max_players { none } else { one.highest_computer() }
  first = outcome(() => one.join(client, name, key, now))
  second = outcome(() => other.join(client, name, other_key, now))
  seat = if first is :told(_) { seat_after(viewer, displaced) } else { viewer }
  proof views_agree(one, other, seat)
  proof_only(answer_the_same(one, other, seat, first, second))
}

pub fn inviting_keeps_secrets(
  edit one: Hall,
  edit other: Hall,
  viewer: Seat,
  client: ClientId,
  now: MonotonicTime,
) -> ProofOnly<Bool> fails nothing {
  proved require look_alike(one, other, viewer)
  claim result

  proof computers_agree(one, other, viewer)
  first = outcome(() => one.invite(client, now))
  second = outcome(() => other.invite(client, now))
  proof views_agree(one, other, viewer)
  proof_only(answer_the_same(one, other, viewer, first, second))
}

pub fn uninviting_keeps_secrets(
  edit one: Hall,
  edit other: Hall,
  viewer: Seat,
  now: MonotonicTime,
) -> ProofOnly<Bool> fails nothing {
  proved require look_alike(one, other, viewer)
  claim result

  proof computers_agree(one, other, viewer)
  leaver = one.highest_computer()
  first = outcome(() => one.uninvite(now))
  second = outcome(() => other.uninvite(now))
  seat = if first is :told(_) { seat_after(viewer, leaver) } else { viewer }
  proof views_agree(one, other, seat)
  proof_only(answer_the_same(one, other, seat, first, second))
}

pub fn leaving_keeps_secrets(
  edit one: Hall,
  edit other: Hall,
  viewer: Seat,
  client: ClientId,
  departure: Departure,
  now: MonotonicTime,
) -> ProofOnly<Bool> fails nothing {
  proved require look_alike(one, other, viewer)
  claim result

  leaver = one.seat_of(client)
  prove leaver == other.seat_of(client)
  freed = if one.game is none { leaver } else { none }
  first = one.leave(client, departure, now)
  second = other.leave(client, departure, now)
  seat = seat_after(viewer, freed)
  proof views_agree(one, other, seat)
  proof_only(tell_the_same(one, other, seat, first, second))
}

// A client does learn whether the key that it tried was right.
pub fn rejoining_keeps_secrets(
  edit one: Hall,
  edit other: Hall,
  viewer: Seat,
  client: ClientId,
  key: Str,
  now: MonotonicTime,
) -> ProofOnly<Bool> fails nothing {
  proved require look_alike(one, other, viewer)
  proved require every seat, member in one.members {
    (member.key == key) == (other.members[seat].key == key)
  }

  claim result

  // The key finds the same seat in both halls.
  prove one.members.find_where(member => member.key == key)
    == other.members.find_where(member => member.key == key)

  var replaced: ClientId? = none, other_replaced: ClientId? = none
  first = outcome(() => one.rejoin(client, key, now).into_notices(edit replaced))
  second = outcome(() => other.rejoin(client, key, now).into_notices(edit other_replaced))
  prove look_alike(one, other, viewer)
  proof if viewer < one.members.size and one.members[viewer].presence == :here(client) {
    looking_keeps_secrets(one, other, viewer, client)
  }

  proof_only(replaced == other_replaced and answer_the_same(one, other, viewer, first, second))
}

fn Rejoined.into_notices(take self, edit replaced: ClientId?) -> List<Notice> {
  replaced = @replaced
  @notices
}

// The two halls are dealt the same layout, and any owners at all.
pub fn starting_keeps_secrets(
  edit one: Hall,
  edit other: Hall,
  viewer: Seat,
  client: ClientId,
  seeds: Seeds,
  other_seeds: Seeds,
  now: MonotonicTime,
) -> ProofOnly<Bool> fails nothing {
  proved require look_alike(one, other, viewer), seeds.layout == other_seeds.layout
  claim result

  proof views_agree(one, other, viewer)
  next_seat = one.seat_in_next_game(viewer)
  first = outcome(() => one.start(client, seeds, now))
  second = outcome(() => other.start(client, other_seeds, now))
  seat = if first is :told(_) { next_seat } else { viewer }
  proof if first is :told(_) and not differ_openly(one, other, seat) {
    views_agree(one, other, seat)
  }

  proof_only(
    (both_work(first, second) and differ_openly(one, other, seat))
      or answer_the_same(one, other, seat, first, second)
  )
}

// After a hall's first game, the first seat's player goes last and the others move up.
fn Hall.seat_in_next_game(self, viewer: Seat) -> Seat {
  if @last_game_ended is none or viewer >= @members.size { return viewer }
  if viewer == 0 { @members.size - 1 } else { viewer - 1 }
}

// The play that ends a game names all the owners.
pub fn playing_keeps_secrets(
  edit one: Hall,
  edit other: Hall,
  viewer: Seat,
  client: ClientId,
  play: Play,
  now: MonotonicTime,
) -> ProofOnly<Bool> fails nothing {
  proved require look_alike(one, other, viewer)
  claim result

  proof plays_agree(one, other, viewer, one.seat_of(client), play)
  first = outcome(() => one.play(client, play, now))
  second = outcome(() => other.play(client, play, now))

  // A refusal is the same in both halls, and so is what a late play changes.
  prove both_work(first, second) or (look_alike(one, other, viewer) and identical(first, second))
  proof if not is_revealed(one, other, viewer) { views_agree(one, other, viewer) }
  proof_only(
    (both_work(first, second) and is_revealed(one, other, viewer))
      or answer_the_same(one, other, viewer, first, second)
  )
}

pub fn hurrying_keeps_secrets(
  edit one: Hall,
  edit other: Hall,
  viewer: Seat,
  now: MonotonicTime,
) -> ProofOnly<Bool> fails nothing {
  proved require look_alike(one, other, viewer)
  claim result

  spec before = one
  spec other_before = other
  first = one.hurry(now)
  second = other.hurry(now)
  proof if before.is_overdue(now) and before.game is some(game) {
    plays_agree(before, other_before, viewer, game.seat_to_play(), :add(:rest))
  }

  prove is_revealed(one, other, viewer) or look_alike(one, other, viewer)
  proof if not is_revealed(one, other, viewer) { views_agree(one, other, viewer) }
  proof_only(is_revealed(one, other, viewer) or tell_the_same(one, other, viewer, first, second))
}

// A computer makes the same play in any two games that look alike from its seat.
pub proof fn a_computer_never_peeks(one: Game, other: Game) {
  require not one.is_over, differ_only_in_secrets(one, other, one.seat_to_play())

  claim choice_in(one) == choice_in(other)

  // It's given only its seat's view, which is the same in both.
  a_view_keeps_secrets(one, other, one.seat_to_play())
}

// A computer's play may hint at its own plates. Beyond which play it made, nothing is given away.
pub fn a_computers_turn_keeps_secrets(
  edit one: Hall,
  edit other: Hall,
  viewer: Seat,
  now: MonotonicTime,
) -> ProofOnly<Bool> fails nothing {
  proved require look_alike(one, other, viewer)
  proved require if one.game is some(game) and other.game is some(other_game) {
    choice_in(game) == choice_in(other_game)
  }

  claim result

  spec before = one
  spec other_before = other
  prove one.is_computers_turn() == other.is_computers_turn()
  first = one.play_for_computer(now)
  second = other.play_for_computer(now)
  proof if before.is_computers_turn() and before.game is some(game) {
    turns_agree(before, other_before, one, other, viewer, game.seat_to_play(), choice_in(game), now)
  }

  proof if not is_revealed(one, other, viewer) { views_agree(one, other, viewer) }
  proof_only(is_revealed(one, other, viewer) or tell_the_same(one, other, viewer, first, second))
}
