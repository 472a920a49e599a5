// One game: whose turn it is, who owns what, and the scores. `owners` is private, so other modules
// can learn an owner only from `seen_by`.
part proofs/game, game_secrecy

import random
import ./board { China, Board, MoveRefusal, Notch, Plate, can_carry, edge, is_carried }
import ./polka { Polka, Step }
import ./shelf { Shelf }

pub const min_players = 3
pub const max_players = 6
pub const moves_per_game = 2
const min_rounds = 5

pub type Seat = Size  // an index into `Game.players`
pub data Player { name: Text, score: Size = 0, moves_left: Size = moves_per_game }

pub type Game {
  pub readonly players: List<Player>,
  pub readonly board: Board,
  pub readonly polka: Polka = Polka {},
  pub readonly round: Size = 1,
  pub readonly is_over: Bool = false,
  turns_taken: Size = 0,  // in this round
  owners: List<Seat>,     // for each of the board's plates
}
  claim min_players <= @players.size <= max_players
  claim @owners.size == @board.plates.size and @owners.size == 3 * @players.size
  claim every owner in @owners { owner < @players.size }

  // Everyone owns one plate of each kind. The plates are listed kind by kind.
  claim every index, plate in @board.plates { Int(plate.china) == index / @players.size }
  claim is_fair_deal(@owners, @players.size, 3)

  claim 1 <= @round <= rounds_for(@players.size) and @turns_taken < @players.size
  claim @is_over or @polka.steps.size <= 6 + @turns_taken
  claim every player in @players { player.score <= 3 * (@round - 1 + Int(@is_over)) }

spec fn is_fair_deal(owners: [Seat], seats: Int, kinds: Int) -> Bool {
  opaque
  every kind in 0..kinds {
    every seat in 0..seats { owned_of_kind(owners, seats, kind, seat) == 1 }
  }
}

spec fn owned_of_kind(owners: [Seat], seats: Int, kind: Int, seat: Int) -> Int {
  start = kind * seats
  if not (0 <= start <= start + seats <= owners.size) { return 0 }
  owners[start..start + seats].count(owner => owner == seat)
}

// Everyone plays last equally often.
spec fn rounds_for(player_count: Int) -> Int {
  match player_count {
    4 => 8
    5 => 5
    else => 6
  }
}

// The most turns that the game can still take.
pub spec fn Game.turns_left(self) -> Int {
  if @is_over { return 0 }
  (rounds_for(@players.size) - @round + 1) * @players.size - @turns_taken
}

// Every play uses up a turn, so no game lasts for more than 36 plays.
pub proof fn every_game_ends(game: Game) {
  claim 0 <= game.turns_left() <= 36
  claim game.is_over == (game.turns_left() == 0)
}

// Everyone sees the layout, so the owners have a seed of their own.
pub data Seeds { layout: Int, owners: Int }

pub fn Game.new(names: [Text], seeds: Seeds) -> Game {
  require min_players <= names.size <= max_players
  claim result.players.size == names.size
  claim every seat, player in result.players {
    player.name == names[seat] and player.score == 0 and player.moves_left == 2
  }

  claim result.polka.steps.is_empty() and result.board.plates.all(plate => plate.place is :on(_, 0))
  claim result.board.plates_per_shelf == if names.size <= 4 { 3 } else { 4 }
  claim result.round == 1 and result.turns_taken == 0 and not result.is_over
  claim result.seat_to_play() == 0

  var layout_rng = random.new(seeds.layout)
  Game {
    players: names.map(name => Player { name }),
    board: Board.new(names.size, edit layout_rng),
    owners: deal(names.size, seeds.owners),
  }
}

fn deal(player_count: Size, seed: Int) -> List<Seat> {
  proved require player_count > 0
  claim result.size == 3 * player_count and is_fair_deal(result, player_count, 3)
  claim every owner in result { owner < player_count }

  var rng = random.new(seed), owners = List<Seat>()
  for kind, _ in China.all {
    invariant owners.size == kind * player_count
    invariant is_fair_deal(owners, player_count, kind)
    invariant every owner in owners { owner < player_count }

    var seats = List<Seat>.filled_by(player_count, seat => seat)
    prove every seat in 0..player_count { seats.count(owner => owner == seat) == 1 }
    rng.shuffle(edit seats)
    owners.extend(seats)
  }

  owners
}

// The last word before a dance is worth most, so everyone gets it equally often.
fn Game.last_round(self) -> Int {
  claim result == rounds_for(@players.size)

  min_rounds.round_up(@players.size)
}

// The lead passes one seat along in each round.
pub fn Game.seat_to_play(self) -> Seat { (@round - 1 + @turns_taken) % @players.size }

// Who owns the plate, if `viewer` may know.
fn Game.known_owner(self, plate: Size, viewer: Seat) -> Seat? {
  claim if result is some(owner) { owner == @owners[plate] }
  claim (result is not none)
    == (@owners[plate] == viewer or @board.plates[plate].place is :broken or @is_over)

  owner = @owners[plate]
  if owner == viewer or @is_over or not @board.plates[plate].is_standing() { owner } else { none }
}

// All that one seat may know of a game. Every screen is drawn from a View, so no screen can give
// away more than this.
pub data View {
  viewer: Seat,
  players: List<Player>,
  board: Board,
  polka: Polka,
  round: Size,
  last_round: Int,
  seat_to_play: Seat,
  owners: List<Seat?>,  // none for a plate whose owner is a secret
  winners: List<Seat>,  // empty until the game is over
}

pub fn View.is_over(self) -> Bool { not @winners.is_empty() }

// Each seat has a plate of each kind that's known to be theirs, or whose owner is a secret.
pub spec fn View.is_fully_dealt(self) -> Bool {
  opaque
  @owners.size == @board.plates.size and every seat in 0..@players.size {
    every china: China { @may_own(seat, china) }
  }
}

spec fn View.may_own(self, seat: Int, china: China) -> Bool {
  any index, plate in @board.plates {
    plate.china == china and @owners.get(index) is some(known) and (known is none or known == seat)
  }
}

// The number that would settle a tie for the seat, or none if it depends on who owns a secret
// plate. Everyone sees where the plates are, so that number would hint at which are the seat's.
pub fn View.notches_left(self, seat: Seat) -> Int? {
  proved require @is_fully_dealt(), seat < @players.size
  claim never panics

  var total = 0
  for china in China.all { total += try @notches_left_of(seat, china) }
  total
}

// Everyone has one plate of each kind. If the seat's is a secret, it could be any of the secret
// ones, so they all have to agree.
fn View.notches_left_of(self, seat: Seat, china: China) -> Notch? {
  proved require @is_fully_dealt(), seat < @players.size
  claim never panics

  prove @may_own(seat, china)
  own = @plates_of(seat, china)
  candidates = if own.is_empty() { @plates_of(none, china) } else { own }
  left = candidates[0].notches_left()
  if candidates.all(plate => plate.notches_left() == left) { left } else { none }
}

// The plates of one kind that are known to have that owner, or for none, whose owner is a secret.
fn View.plates_of(self, owner: Seat?, china: China) -> List<Plate> {
  proved require @owners.size == @board.plates.size
  claim never panics
  claim every index, plate in @board.plates {
    if plate.china == china and @owners[index] == owner { result.has(plate) }
  }

  claim every found in result {
    any index, plate in @board.plates {
      plate == found and plate.china == china and @owners[index] == owner
    }
  }

  var found = List<Plate>()
  for index, plate in @board.plates {
    if plate.china == china and @owners[index] == owner { found.push(plate) }
  }

  found
}

pub fn Game.seen_by(self, viewer: Seat) -> View {
  claim result.viewer == viewer and result.players == @players and result.board == @board
  claim result.polka == @polka and result.round == @round and result.seat_to_play == @seat_to_play()
  claim result.last_round == rounds_for(@players.size) and result.is_over() == @is_over
  claim result.owners.size == @owners.size
  claim every plate, owner in @owners {
    spec is_known = owner == viewer or @board.plates[plate].place is :broken or @is_over
    result.owners[plate] == if is_known { owner } else { none }
  }

  claim if @is_over { result.winners == @winners() } else { result.winners.is_empty() }
  claim result.is_fully_dealt()

  prove every seat in 0..@players.size {
    every china: China {
      spec index = plate_of(self, seat, china)
      0 <= index < @owners.size and @owners[index] == seat and @board.plates[index].china == china
    }
  } by {
    one_plate_of_kind(self, seat, :saucer)
    one_plate_of_kind(self, seat, :dish)
    one_plate_of_kind(self, seat, :platter)
  }

  View {
    viewer,
    players: @players,
    board: @board,
    polka: @polka,
    round: @round,
    last_round: @last_round(),
    seat_to_play: @seat_to_play(),
    owners: List.filled_by(@owners.size, plate => @known_owner(plate, viewer)),
    winners: if @is_over { @winners() } else { [] },
  }
}

pub type Play = add(Step) | move(plate: Int, shelf: Shelf)

pub table TurnRefusal | reason: Str {
  game_over           | "the game is over"
  not_your_turn       | "it isn't your turn"
  no_moves_left       | "you've no moves left. Add a stamp, hop or rest"
}

// What the board was like as a round's dance began.
pub data Dance { round: Size, polka: Polka, board: Board }

// Takes a turn. If it's the round's last, the polka is danced, and this returns that dance.
pub fn Game.play(edit self, seat: Seat, play: Play) -> Dance? fails TurnRefusal | MoveRefusal {
  claim never panics
  claim if fails { self == old self }
  claim succeeds == is_allowed(old self, seat, play)

  // A play does just what it says, and any dance starts from what it left.
  claim if succeeds {
    match result {
      none => is_made(play, old self, @polka, @board)
      some(dance) => is_made(play, old self, dance.polka, dance.board)
    }
  }

  // The turn passes to the next seat until everyone has played, and then there's a dance.
  claim if succeeds {
    spec seats = @players.size
    match result {
      none => @turns_taken == old @turns_taken + 1
        and @round == old @round
        and not @is_over
        and @seat_to_play() == (seat + 1) % seats
      some(dance) => old @turns_taken + 1 == seats and dance.round == old @round
    }
  }

  // The last round's dance ends the game, and so does one that leaves no plate standing. After any
  // other, the lead passes one seat along.
  claim if succeeds and result is some(dance) {
    spec is_all_broken = @board.plates.all(plate => plate.place is :broken)
    @is_over == (dance.round == rounds_for(@players.size) or is_all_broken)
  }

  claim if succeeds and result is some(dance) and not @is_over {
    @round == dance.round + 1
      and @turns_taken == 0
      and @seat_to_play() == (seat + 2) % @players.size
  }

  claim if succeeds { @turns_left() < (old self).turns_left() }

  // The band carries the last six steps into the next round.
  claim if succeeds and result is some(dance) and not @is_over {
    @polka.steps == dance.polka.steps[max(dance.polka.steps.size - 6, 0)..]
  }

  // A move costs its player one of their moves, and nothing gives one back.
  claim if succeeds {
    every other, player in old @players {
      @players[other].name == player.name
        and @players[other].moves_left
          == player.moves_left - Int(other == seat and play is :move(_, _))
    }
  }

  claim @board.plates_per_shelf == old @board.plates_per_shelf

  // No plate appears, vanishes, changes hands or is mended.
  claim @owners == old @owners and @board.plates.size == old @board.plates.size
  claim every index, plate in old @board.plates {
    if plate.place is :broken { @board.plates[index].place is :broken }
  }

  // Only the dance that's shown brings a plate nearer to the edge.
  claim if succeeds {
    every index, plate in old @board.plates {
      match result {
        none => is_as_near_the_edge(@board.plates[index], plate)
        some(dance) => is_as_near_the_edge(dance.board.plates[index], plate)
          and @board.plates[index] == dance.board.plates[index].after(dance.polka)
      }
    }
  }

  // Only a dance scores, and it scores the survivors.
  claim @players.size == old @players.size
  claim if succeeds {
    every other, player in old @players {
      @players[other].score
        == player.score + if result is none { 0 } else { survivors(@board, @owners, other) }
    }
  }

  if @is_over { fail TurnRefusal.game_over }
  if seat != @seat_to_play() { fail TurnRefusal.not_your_turn }
  var polka = copy @polka
  match play {
    :add(step) => polka.steps.push(step)
    :move(plate, shelf) => {
      if @players[seat].moves_left == 0 { fail TurnRefusal.no_moves_left }
      @board.move(plate, shelf)
      @players[seat].moves_left -= 1
    }
  }

  if @turns_taken + 1 == @players.size { return @end_round(polka) }
  @polka = polka
  @turns_taken += 1
  none
}

// The game that a play would leave, or none if it would be refused. Claims use this, since they
// can't call a method that edits.
pub fn Game.after(self, seat: Seat, play: Play) -> Game? {
  claim never panics

  var game = copy self
  _ = game.play(seat, play) catch _ { return none }
  game
}

pub type Reply = played(Dance?) | turn_refused(TurnRefusal) | move_refused(MoveRefusal)

// How a play would be answered. Like `after`, this is for claims.
pub fn Game.reply_to(self, seat: Seat, play: Play) -> Reply fails nothing {
  claim never panics

  var game = copy self
  dance = game.play(seat, play) catch e {
    return match e {
      TurnRefusal(refusal) => :turn_refused(refusal)
      MoveRefusal(refusal) => :move_refused(refusal)
    }
  }

  :played(dance)
}

// The seat whose turn it is can always add a step.
pub spec fn is_allowed(game: Game, seat: Int, play: Play) -> Bool {
  not game.is_over and seat == game.seat_to_play() and match play {
    :add(_) => true
    :move(plate, shelf) => game.players[seat].moves_left > 0 and can_carry(game.board, plate, shelf)
  }
}

// A step goes on the end of the polka and touches no plate. A move carries one plate and leaves the
// polka alone.
spec fn is_made(play: Play, before: Game, polka: Polka, board: Board) -> Bool {
  match play {
    :add(step) => polka.steps == before.polka.steps + [step] and board == before.board
    :move(plate, shelf) => polka == before.polka and is_carried(before.board, board, plate, shelf)
  }
}

spec fn is_as_near_the_edge(one: Plate, other: Plate) -> Bool {
  one.china == other.china and match one.place {
    :on(_, notch) => other.place is :on(_, other_notch) and other_notch == notch
    :broken => other.place is :broken
  }
}

spec fn survivors(board: Board, owners: [Seat], seat: Int) -> Int {
  range_list(0, board.plates.size).count(index => {
    owners.get(index) is some(owner) and owner == seat and board.plates[index].place is not :broken
  })
}

fn Game.end_round(edit self, polka: Polka) -> Dance {
  proved require not @is_over
  claim never panics
  claim result == Dance { round: old @round, polka, board: old @board }
  claim @owners == old @owners and @board.plates_per_shelf == old @board.plates_per_shelf
  claim every index, plate in old @board.plates { @board.plates[index] == plate.after(polka) }
  claim @players.size == old @players.size
  claim every seat, player in old @players {
    @players[seat].name == player.name
      and @players[seat].moves_left == player.moves_left
      and @players[seat].score == player.score + survivors(@board, @owners, seat)
  }

  claim @is_over
    == (old @round == rounds_for(@players.size)
      or @board.plates.all(plate => plate.place is :broken))
  claim if not @is_over {
    @round == old @round + 1 and @turns_taken == 0 and @polka == polka.remembered()
  }

  dance = Dance { round: @round, polka, board: @board }
  is_last_round = @round == @last_round()
  @board.dance(polka)
  prove every seat in 0..@players.size { survivors(@board, @owners, seat) <= 3 } by {
    everyone_has_three_plates(self, seat)
  }

  score_survivors(edit @players, @board, @owners)

  @turns_taken = 0
  @is_over = is_last_round or @board.broken_count() == @board.plates.size
  @polka = if @is_over { polka } else { polka.remembered() }
  if not @is_over { @round += 1 }
  dance
}

fn score_survivors(edit players: [Player], board: Board, owners: [Seat]) {
  claim every seat, player in old players {
    players[seat].name == player.name
      and players[seat].moves_left == player.moves_left
      and players[seat].score == player.score + survivors(board, owners, seat)
  }

  for seat in 0..players.size { players[seat].score += standing_count(board, owners, seat) }
}

fn standing_count(board: Board, owners: [Seat], seat: Seat) -> Size {
  claim result == survivors(board, owners, seat)

  var count = 0
  for index, plate in board.plates {
    if owners[index] == seat and plate.is_standing() { count += 1 }
  }

  count
}

// How many notches the seat's standing plates have left to creep, in total.
spec fn notches_left(plates: [Plate], owners: [Seat], seat: Int) -> Int {
  range_list(0, plates.size).sum(index => {
    is_own = owners.get(index) is some(owner) and owner == seat
    if is_own and plates[index].place is :on(_, notch) { 24 - notch } else { 0 }
  })
}

// Any number that a view gives is the one that would settle a tie. A player is always given their
// own, and everyone's once the game is over.
pub proof fn shown_notches_are_true(game: Game, viewer: Seat, seat: Seat) {
  require seat < game.players.size

  claim if game.seen_by(viewer).notches_left(seat) returns shown {
    match shown {
      some(left) => left == notches_left(game.board.plates, game.owners, seat)
      none => seat != viewer and not game.is_over
    }
  }

  notches_by_kind(game, seat)
  shown_for_kind(game, viewer, seat, :saucer)
  shown_for_kind(game, viewer, seat, :dish)
  shown_for_kind(game, viewer, seat, :platter)
}

// More points beat fewer. A tie goes to whoever's plates have more room left to creep.
spec fn Game.beats(self, one: Int, other: Int) -> Bool {
  lead = @players[one].score - @players[other].score
  if lead != 0 { return lead > 0 }
  notches_left(@board.plates, @owners, one) > notches_left(@board.plates, @owners, other)
}

// Anyone can check the result against the last view: of those with the most points, the winners
// are the ones who are shown with the most notches.
pub proof fn the_last_numbers_agree_with_the_winners(
  game: Game,
  viewer: Seat,
  winner: Seat,
  rival: Seat,
) {
  require game.is_over, winner < game.players.size, rival < game.players.size
  require game.players[rival].score == game.players[winner].score

  claim if game.seen_by(viewer) returns view and view.winners.has(winner) {
    view.notches_left(winner) is some(most)
      and view.notches_left(rival) is some(left)
      and if view.winners.has(rival) { left == most } else { left < most }
  }

  // Both numbers are the ones that `winners` compares.
  shown_notches_are_true(game, viewer, winner)
  shown_notches_are_true(game, viewer, rival)
}

// Those whom nobody beats share the win. They're listed in the order of their seats.
fn Game.winners(self) -> List<Seat> {
  require @is_over  // Before that, a tie would give away whose plates are where.
  claim every seat in 0..@players.size {
    result.has(seat) == every other in 0..@players.size { not @beats(other, seat) }
  }

  claim not result.is_empty()
  claim every index in 1..result.size { result[index - 1] < result[index] }

  // Nobody loses to a player with fewer points.
  claim every winner in result {
    winner < @players.size and @players.all(player => player.score <= @players[winner].score)
  }

  var ranks = @players.map(player => (player.score, 0))
  for index, plate in @board.plates {
    invariant every seat, rank in ranks {
      rank.0 == @players[seat].score
        and rank.1 == notches_left(@board.plates[..index], @owners, seat)
    }

    if plate.place is :on(_, notch) { ranks[@owners[index]].1 += edge - notch }
  }

  best = ranks.max() else panic("a game has players")
  List<Seat>.filled_by(ranks.size, seat => seat).filter(seat => ranks[seat] == best)
}
