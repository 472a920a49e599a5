// The people and computers in one hall. Nothing here waits or sends: each method returns what to
// tell whom.
part hall_secrecy, proofs/hall

import rate_limit { Window, WindowLimit }
import sha256
import ./command { Name }
import ./computer
import ./game { Game, Play, Seat, Seeds, View, is_allowed, max_players, min_players }
import ./polka { Polka }
import ./refusal { Refusal }
import ./show

// How long the others wait for a player whose connection has ended.
const away_time = 15s

// How long after the band's rest a play is taken to be meant for the turn that was missed.
const late_time = 5s

// How long a game is kept once its last connection has ended.
const wait_time = 5m

// How long a player may say nothing between games.
const quiet_time = 15m

// Everyone in a hall is told of each of these, so a flood of them could fill a neighbor's outbox.
// A seat change is a join, an invite or an uninvite.
const seat_change_limit = WindowLimit { n: 30, per: 1s }
const rejoin_limit = WindowLimit { n: 10, per: 1s }

pub type ClientId = Int
pub data Notice { client: ClientId, text: Text }

pub type Departure = quit | cut_off

// A person is here or away. A computer neighbor is neither, so it's never company.
type Presence =
  | here(ClientId)
  | away(since: MonotonicTime, departure: Departure)
  | computer(number: Size)

// Whoever holds a seat sees its plates, so taking it back needs `key` and not just the name.
data Member { name: Text, key: Text?, presence: Presence, rejoins: Window = Window.new() }

fn Member.client(self) -> ClientId? {
  if @presence is :here(client) { client } else { none }
}

fn Member.computer_number(self) -> Size? {
  if @presence is :computer(number) { number } else { none }
}

// A computer stands in for a player who has quit, and not for one who was cut off.
fn Member.is_played_by_computer(self) -> Bool { @presence is :computer(_) | :away(_, :quit) }

// During a game, a member's index is their seat, and one who leaves is only marked as away.
pub type Hall {
  hall_name: Name,
  turn_time: Duration,
  members: List<Member> = [],
  game: Game? = none,
  turn_began: MonotonicTime? = none,  // set during a game
  last_game_ended: MonotonicTime? = none,
  seat_changes: Window = Window.new(),

  // When the band last rested for each seat in this game, unless a play has been refused for it.
  rested_at: [MonotonicTime?; max_players] = [none; max_players],
}
  claim @members.size <= max_players
  claim if @game is some(game) { not game.is_over and game.players.size == @members.size }

  // No seat is kept for an absent player between games.
  claim @game is not none or @members.all(member => member.presence is not :away(_, _))

  // Every person has a key, and no computer neighbor does.
  claim every member in @members { (member.key is none) == (member.presence is :computer(_)) }

  // No connection holds two seats, and no two computer neighbors have the same number.
  claim every seat, member in @members {
    every other in 0..seat {
      member.presence is :away(_, _) or member.presence != @members[other].presence
    }
  }

  // During a game, each seat keeps its name and its key.
  claim every method {
    if old @game is not none and @game is not none {
      @members.size == old @members.size and every seat, member in old @members {
        @members[seat].name == member.name and @members[seat].key == member.key
      }
    }
  }

  // Only the end of a turn starts its clock again, or a return to a hall that was deserted.
  claim (@game is none) == (@turn_began is none)
  claim every method {
    old @game is none
      or (@game == old @game and @turn_began == old @turn_began)
      or @turns_left() < (old self).turns_left()
      or (@game == old @game and not (old self).has_anyone() and @has_anyone())
  }

  // A rest in one game never makes a play too late in the next.
  claim @game is not none or @rested_at.all(time => time is none)

  // Only the end of a game gives everyone a new 15 minutes.
  claim every method {
    @last_game_ended == old @last_game_ended or (old @game is not none and @game is none)
  }

  claim every method {
    @hall_name == old @hall_name and @turn_time == old @turn_time
  }

pub spec fn Hall.turns_left(self) -> Int {
  if @game is some(game) { game.turns_left() } else { 0 }
}

spec fn Hall.has_anyone(self) -> Bool { @members.any(member => member.presence is :here(_)) }

spec fn Hall.has_computer(self) -> Bool { @members.any(member => member.presence is :computer(_)) }

spec fn Hall.without_highest_computer(self) -> [Member] {
  seat = @highest_computer() else return @members
  @members[..seat] + @members[seat + 1..]
}

// Somebody is waiting, and the player has had their whole turn or been away for 15 seconds of it.
spec fn Hall.is_overdue(self, now: MonotonicTime) -> Bool {
  if not @has_anyone() { return false }
  game = @game else return false
  began = @turn_began else return false
  now - began >= @turn_time
    or (@members[game.seat_to_play()].presence is :away(since, _)
      and now - since >= 15s
      and now - began >= 15s)
}

// That seat has made the play and no other, and the next turn has all of its time.
spec fn has_played(before: Hall, after: Hall, seat: Seat, play: Play, now: MonotonicTime) -> Bool {
  game = before.game else return false
  next = game.after(seat, play) else return false
  if next.is_over { return after.game is none and after.last_game_ended == now }
  after.game == next and after.turn_began == now
}

// Everyone keeps their seat, except that the end of a game frees the seats of those who are away.
spec fn keeps_seats(before: Hall, after: Hall) -> Bool {
  if before.game is not none and after.game is none {
    after.members == before.members.filter(member => member.presence is not :away(_, _))
  } else {
    after.members == before.members
  }
}

pub fn Hall.new(hall_name: Name, turn_time: Duration) -> Hall {
  claim result.turn_time == turn_time

  Hall { hall_name, turn_time }
}

pub fn Hall.is_deserted(self) -> Bool {
  claim result == not @has_anyone()

  @members.all(member => member.presence is not :here(_))
}

// Nobody is expected back, so the hall can close. A hall with no people is abandoned too.
pub fn Hall.is_abandoned(self, now: MonotonicTime) -> Bool {
  spec was_cut_off = @members.any(member => member.presence is :away(_, :cut_off))
  spec has_just_left =
    @members.any(member => member.presence is :away(since, _) and now - since < 5m)
  claim result == not (@has_anyone() or (was_cut_off and has_just_left))

  @members.all(member => member.is_played_by_computer())
    or @members.all(member => match member.presence {
      :here(_) => false
      :away(since, _) => now - since >= wait_time
      :computer(_) => true
    })
}

fn Hall.has(self, client: ClientId) -> Bool {
  @members.any(member => member.presence == :here(client))
}

// The window with one more line counted, or none if that line is too fast. Ask after every other
// reason to refuse, so that a refused line doesn't count.
fn with_one_more(window: Window, limit: WindowLimit, now: MonotonicTime) -> Window? {
  var next = copy window
  if next.try_take(limit, now) is :allowed { next } else { none }
}

fn Hall.count_seat_change(edit self, now: MonotonicTime) fails Refusal {
  @seat_changes = with_one_more(@seat_changes, seat_change_limit, now) else fail Refusal.too_fast
}

// A seat change works exactly if it's possible and isn't too fast, and then it's counted. One
// that's refused changes nothing.
spec fn keeps_to_the_limit(
  before: Hall,
  after: Hall,
  now: MonotonicTime,
  is_possible: Bool,
  has_worked: Bool,
) -> Bool {
  counted = with_one_more(before.seat_changes, seat_change_limit, now)
  has_worked == (is_possible and counted is not none)
    and if has_worked { after.seat_changes == counted } else { after == before }
}

pub fn Hall.join(
  edit self,
  client: ClientId,
  name: Name,
  key: Str,
  now: MonotonicTime,
) -> List<Notice> fails Refusal {
  require not @has(client)
  spec is_possible = old @game is none
    and (old @members.size < 6 or (old self).has_computer())
    and (old @members).all(member => member.name != name)
  claim keeps_to_the_limit(old self, self, now, is_possible, succeeds)
  claim if succeeds { @has(client) and @stays_inside(result) }

  // The newcomer gets the last seat and the key that was drawn for them. Nobody leaves, except the
  // highest-numbered computer neighbor from a full hall.
  spec stayers = if old @members.size < 6 {
    old @members
  } else {
    (old self).without_highest_computer()
  }

  claim if succeeds {
    @members == stayers + [Member { name, key, presence: :here(client) }] and @game is none
  }

  // Everyone hears the same news. The newcomer is then told their key, and nobody else hears more.
  claim if succeeds {
    spec made_room = if old @members.size < 6 { none } else { (old self).highest_computer() }
    spec news = show.arrival(name, made_room.map(seat => (old @members)[seat].name), @roll_call())
    spec own_key = show.how_to_rejoin(@hall_name, key)
    @each_hears(result, seat => if seat == @members.size - 1 { [news, own_key] } else { [news] })
  }

  if @game is not none { fail Refusal.hall_busy }
  displaced: Seat? = if @members.size < max_players {
    none
  } else {
    @highest_computer() else fail Refusal.hall_full
  }

  if @members.any(member => member.name == name) { fail Refusal.name_taken }
  @count_seat_change(now)
  leaver = displaced.map(seat => @members.remove(seat).name)
  @members.push(Member { name, key, presence: :here(client) })
  news = @tell_all(show.arrival(name, leaver, @roll_call()))
  news + [Notice { client, text: show.how_to_rejoin(@hall_name, key) }]
}

pub fn Hall.invite(edit self, client: ClientId, now: MonotonicTime) -> List<Notice> fails Refusal {
  spec is_possible = old @game is none and old @members.size < 6
  claim keeps_to_the_limit(old self, self, now, is_possible, succeeds)
  claim if succeeds { @game is none and @stays_inside(result) }

  // The computer neighbor gets the next seat, and nobody else moves.
  claim if succeeds {
    @members == old @members + [computer_neighbor((old self).free_number())]
  }

  if @game is not none { fail Refusal.already_started }
  if @members.size >= max_players { fail Refusal.no_free_seat }
  @count_seat_change(now)
  host = @members[@seat_of(client)].name
  guest = computer_neighbor(@free_number())
  @members.push(guest)
  @tell_all(show.invitation(host, guest.name, @roll_call()))
}

// A person's name can't have a hyphen, so this one is never taken.
fn computer_neighbor(number: Size) -> Member {
  Member { name: "bot-{number}", key: none, presence: :computer(number) }
}

// The lowest number that no computer neighbor has.
fn Hall.free_number(self) -> Size {
  claim result >= 1 and not @has_number(result)
  claim every lower in 1..result { @has_number(lower) }

  var number: Size = 1
  while @has_number(number) { number += 1 }
  number
}

fn Hall.has_number(self, number: Int) -> Bool {
  @members.any(member => member.presence is :computer(own) and own == number)
}

pub fn Hall.uninvite(edit self, now: MonotonicTime) -> List<Notice> fails Refusal {
  spec is_possible = old @game is none and (old self).has_computer()
  claim keeps_to_the_limit(old self, self, now, is_possible, succeeds)
  claim if succeeds {
    @members == (old self).without_highest_computer() and @game is none and @stays_inside(result)
  }

  // Everyone hears the same news.
  claim if succeeds and (old self).highest_computer() is some(seat) {
    spec news = show.departure((old @members)[seat].name, @roll_call())
    @each_hears(result, _ => [news])
  }

  if @game is not none { fail Refusal.already_started }
  seat = @highest_computer() else fail Refusal.no_computer
  @count_seat_change(now)
  @free_seat(seat)
}

// The seat of the highest-numbered computer neighbor.
fn Hall.highest_computer(self) -> Seat? {
  claim (result is not none) == @has_computer()
  claim if result is some(seat) {
    seat < @members.size
      and @members[seat].presence is :computer(highest)
      and every member in @members {
        if member.presence is :computer(number) { number <= highest }
      }
  }

  highest = try @members.filter_map(member => member.computer_number()).max()
  @members.find_where(member => member.presence == :computer(highest))
}

fn Hall.free_seat(edit self, seat: Seat) -> List<Notice> {
  proved require @game is none, seat < @members.size

  member = @members.remove(seat)
  @tell_all(show.departure(member.name, @roll_call()))
}

pub fn Hall.leave(
  edit self,
  client: ClientId,
  departure: Departure,
  now: MonotonicTime,
) -> List<Notice> {
  claim @game == old @game and @stays_inside(result)

  // During a game the leaver's seat is kept, and otherwise it goes. Nobody else loses theirs.
  spec before = old @members
  spec leaver = (old self).seat_of(client)
  claim if @game is none {
    @members == before[..leaver] + before[leaver + 1..]
  } else {
    @members
      == before.with_item_at(leaver, Member { ..before[leaver], presence: :away(now, departure) })
  }

  // A player who is cut off from a game has 5 minutes to come back, whatever the others did before.
  claim if @game is not none and departure is :cut_off {
    every later: MonotonicTime { later - now >= 5m or not @is_abandoned(later) }
  }

  // Between games, a hall doesn't outlast its last person.
  claim if @game is none and not @has_anyone() { @is_abandoned(now) }

  seat = @seat_of(client)
  if @game is none { return @free_seat(seat) }

  @members[seat].presence = :away(now, departure)
  name = @members[seat].name
  @tell_all(match departure {
    :quit => show.stand_in(name)
    :cut_off => show.absence(name)
  })
}

// `replaced` is the connection that still held the seat, if there was one.
pub data Rejoined { notices: List<Notice>, replaced: ClientId? }

pub fn Hall.rejoin(edit self, client: ClientId, key: Str, now: MonotonicTime) -> Rejoined
    fails Refusal {
  require not @has(client)
  spec found = (old @members).find_where(holder => holder.key == key)
  claim @has(client) == succeeds
  claim @game == old @game and @members.size == old @members.size
  claim if succeeds { @stays_inside(result.notices) } else { self == old self }

  // Any seat's key works unless it's too fast, which depends only on that seat's own rejoins.
  claim match found {
    none => fails Refusal.wrong_key
    some(seat) => if with_one_more((old @members)[seat].rejoins, rejoin_limit, now) is none {
      fails Refusal.too_fast
    } else {
      succeeds
    }
  }

  claim if succeeds and found is some(seat) {
    @members[seat].rejoins == with_one_more((old @members)[seat].rejoins, rejoin_limit, now)
  }

  // The first to come back to a deserted game starts its turn afresh, and nobody else does.
  spec was_waiting = old @game is not none and not (old self).has_anyone()
  claim @turn_began == if was_waiting and @has(client) { now } else { old @turn_began }

  // No seat changes hands but the one whose key was given.
  claim every seat, member in old @members {
    @members[seat]
      == if succeeds and found == seat {
        Member { ..member, presence: :here(client), rejoins: @members[seat].rejoins }
      } else {
        member
      }
  }

  // Everyone hears who is back, and only that player is shown the hall.
  claim if succeeds and found is some(taken) {
    spec news = show.comeback(@members[taken].name)
    spec screen = @look(client)
    result.replaced == (old @members)[taken].client()
      and @each_hears(result.notices, seat => if seat == taken { [news, screen] } else { [news] })
  }

  seat = @members.find_where(member => {
    member.key is some(own) and sha256.constant_time_eq(own, key)
  }) else fail Refusal.wrong_key

  @members[seat].rejoins =
    with_one_more(@members[seat].rejoins, rejoin_limit, now) else fail Refusal.too_fast
  replaced = @members[seat].client()
  if @game is not none and @is_deserted() { @turn_began = now }
  @members[seat].presence = :here(client)
  news = @tell_all(show.comeback(@members[seat].name))
  Rejoined { notices: news + [Notice { client, text: @look(client) }], replaced }
}

fn names_of(members: [Member]) -> List<Text> { members.map(member => member.name) }

pub fn Hall.start(edit self, client: ClientId, seeds: Seeds, now: MonotonicTime) -> List<Notice> {
  claim succeeds == (old @game is none and old @members.size >= 3)
  claim if succeeds {
    @game == Game.new(names_of(@members), seeds) and @turn_began == now
  } else {
    self == old self
  }

  // After a hall's first game, the first seat's player goes last and the others move up.
  spec before = old @members
  claim if succeeds {
    @members == if old @last_game_ended is none { before } else { before[1..] + [before[0]] }
  }

  // Each player hears one opening, which is drawn from their own view.
  claim if succeeds and @game is some(game) {
    spec starter = @members[@seat_of(client)].name
    @each_hears(result, seat => [@opening_for(game.seen_by(seat), starter)])
  }

  claim if succeeds { @stays_inside(result) }

  if @game is not none { fail Refusal.already_started }
  if @members.size < min_players { fail Refusal.too_few_players }

  // The last seat has an edge, so everyone gets it in turn.
  if @last_game_ended is not none { @members.push(@members.remove(0)) }
  game = Game.new(names_of(@members), seeds)
  @game = game
  @turn_began = now
  starter = @members[@seat_of(client)].name
  @tell_each(seat => @opening_for(game.seen_by(seat), starter))
}

fn Hall.opening_for(self, view: View, starter: Str) -> Text {
  proved require view.is_fully_dealt()

  key = @members[view.viewer].key else panic("every person has a key")
  show.opening(view, starter, @turn_time, @hall_name, key)
}

pub fn Hall.play(edit self, client: ClientId, play: Play, now: MonotonicTime) -> List<Notice> {
  spec own_seat = (old self).seat_of(client)
  spec is_late = old @rested_at[own_seat] is some(rested) and now - rested < 5s
  claim succeeds == (not is_late and old @game is some(game) and is_allowed(game, own_seat, play))
  claim (fails Refusal.too_late) == is_late
  claim if succeeds {
    has_played(old self, self, own_seat, play, now) and (old self).stays_inside(result)
  }

  // All that a late play changes is that its player's next one isn't. Any other refusal changes
  // nothing.
  claim if fails and not is_late { self == old self }
  claim if is_late {
    self == Hall { ..old self, rested_at: @rested_at } and every seat, time in old @rested_at {
      @rested_at[seat] == if seat == own_seat { none } else { time }
    }
  }

  claim keeps_seats(old self, self)

  seat = @seat_of(client)
  if @rested_at[seat] is some(rested) and now - rested < late_time {
    @rested_at[seat] = none
    fail Refusal.too_late
  }

  @take_turn(seat, play, now)
}

// The seat whose time has run out, if any. Nobody is late while the hall is deserted.
pub fn Hall.late_seat(self, now: MonotonicTime) -> Seat? {
  claim (result is not none) == @is_overdue(now)

  if @is_deserted() { return none }
  seat = try @game?.seat_to_play()
  began = try @turn_began
  is_gone =
    @members[seat].presence is :away(since, _) and min(now - began, now - since) >= away_time
  if is_gone or now - began >= @turn_time { seat } else { none }
}

// Adds a rest for a player whose time has run out.
pub fn Hall.hurry(edit self, now: MonotonicTime) -> List<Notice> {
  claim never panics  // A panic would undo the rest, and leave the game stuck on this turn.
  claim (old self).stays_inside(result)
  claim keeps_seats(old self, self)
  claim (old self).has_anyone() or self == old self  // A waiting game stays as it was left.
  claim if (old self).is_overdue(now) {
    old @game is some(game)
      and has_played(old self, self, game.seat_to_play(), :add(:rest), now)
      and @turns_left() < (old self).turns_left()
  } else {
    self == old self
  }

  // While that game goes on, each player hears a warning, and then a report from their own view.
  claim if (old self).is_overdue(now) and old @game is some(before) and @game is some(game) {
    spec late = before.seat_to_play()
    before.reply_to(late, :add(:rest)) is :played(dance) and @each_hears(result, viewer => [
      show.late_turn(@members[late].name),
      show.turn_report(game.seen_by(viewer), late, :add(:rest), dance),
    ])
  }

  // The rest is then noted for that seat and no other.
  claim if (old self).is_overdue(now) and old @game is some(game) and @game is not none {
    every seat, time in old @rested_at {
      @rested_at[seat] == if seat == game.seat_to_play() { now } else { time }
    }
  }

  seat = @late_seat(now) else return []
  @rested_at[seat] = now
  warning = @tell_all(show.late_turn(@members[seat].name))
  warning
    + (@take_turn(seat, :add(:rest), now) catch _ { panic("a rest in turn is never refused") })
}

// Whether it's a computer's turn. No computer plays while the hall is deserted.
pub fn Hall.is_computers_turn(self) -> Bool {
  claim result
    == (@has_anyone()
      and @game is some(game)
      and @members[game.seat_to_play()].presence is :computer(_) | :away(_, :quit))

  @game is some(game)
    and @members[game.seat_to_play()].is_played_by_computer()
    and not @is_deserted()
}

// Makes one play, if it's a computer's turn.
pub fn Hall.play_for_computer(edit self, now: MonotonicTime) -> List<Notice> {
  claim never panics  // A panic would undo whatever gave the computer its turn.
  claim (old self).stays_inside(result)
  claim keeps_seats(old self, self)
  claim if (old self).is_computers_turn() {
    old @game is some(game)
      and has_played(old self, self, game.seat_to_play(), choice_in(game), now)
      and @turns_left() < (old self).turns_left()
  } else {
    self == old self
  }

  // Nothing is played with nobody there, or for a person who is here or was only cut off.
  claim (old self).has_anyone() or self == old self
  claim if old @game is some(game)
      and (old @members)[game.seat_to_play()].presence is :here(_) | :away(_, :cut_off) {
    self == old self
  }

  if not @is_computers_turn() { return [] }
  game = @game else panic("a computer's turn is in a game")
  @take_turn(game.seat_to_play(), choice_in(game), now) catch _ {
    panic("a computer's choice is never refused")
  }
}

// What a computer would play in the seat whose turn it is.
fn choice_in(game: Game) -> Play {
  proved require not game.is_over
  claim never panics
  claim is_allowed(game, game.seat_to_play(), result)

  computer.choose(game.seen_by(game.seat_to_play()))
}

fn Hall.take_turn(edit self, seat: Seat, play: Play, now: MonotonicTime) -> List<Notice> {
  claim succeeds == (old @game is some(game) and is_allowed(game, seat, play))
  claim if succeeds {
    has_played(old self, self, seat, play, now) and @turns_left() < (old self).turns_left()
  } else {
    self == old self
  }

  // While the game goes on, each player hears one report, which is drawn from their own view.
  claim if succeeds and @game is some(game) {
    @members == old @members
      and @rested_at == old @rested_at
      and old @game is some(before)
      and before.reply_to(seat, play) is :played(dance)
      and @each_hears(result, viewer => [show.turn_report(game.seen_by(viewer), seat, play, dance)])
  }

  claim if succeeds { (old self).stays_inside(result) }
  claim keeps_seats(old self, self)

  var game = copy (@game else fail Refusal.not_started)
  dance = game.play(seat, play)
  reports = @tell_each(viewer => show.turn_report(game.seen_by(viewer), seat, play, dance))
  if game.is_over { return reports + @end_game(now) }

  @game = game
  @turn_began = now
  reports
}

// Those who are still here stay in the hall for another game, and so do computer neighbors.
fn Hall.end_game(edit self, now: MonotonicTime) -> List<Notice> {
  proved require @game is not none

  @game = none
  @turn_began = none
  @last_game_ended = now
  @rested_at = [none; max_players]
  @members.retain(member => member.presence is not :away(_, _))
  @tell_all(@roll_call())
}

// Whether a player whose last line came at that time has said nothing for too long.
pub fn Hall.is_too_quiet(self, last_line: MonotonicTime, now: MonotonicTime) -> Bool {
  claim result
    == (@game is none
      and now - last_line >= 15m
      and if @last_game_ended is some(ended) { now - ended >= 15m })
  claim @game is none or not result  // Silence never costs anyone a seat in a game.

  @game is none and now - max(last_line, @last_game_ended else last_line) >= quiet_time
}

pub fn Hall.clients(self) -> List<ClientId> {
  claim every client: ClientId { result.has(client) == @has(client) }

  @members.filter_map(member => member.client())
}

pub fn Hall.polka(self) -> Polka { @game?.polka else Polka {} }

pub fn Hall.look(self, client: ClientId) -> Text {
  if @game is some(game) { show.full_view(game.seen_by(@seat_of(client))) } else { @roll_call() }
}

fn Hall.roll_call(self) -> Text { show.roll_call(@hall_name, names_of(@members)) }

fn Hall.seat_of(self, client: ClientId) -> Seat {
  claim result < @members.size and @members[result].presence == :here(client)

  @members.find_where(member => member.presence == :here(client))
    else panic("the client isn't in this hall")
}

// Nothing is addressed to a connection that isn't in this hall.
spec fn Hall.stays_inside(self, notices: [Notice]) -> Bool {
  every notice in notices { @has(notice.client) }
}

spec fn heard_by(client: ClientId, notices: [Notice]) -> [Text] {
  notices.filter(notice => notice.client == client).map(notice => notice.text)
}

// Each player who is connected hears just the texts for their seat, in that order.
spec fn Hall.each_hears(self, notices: [Notice], texts_for: fn(Seat) -> [Text]) -> Bool {
  every seat, member in @members {
    if member.presence is :here(client) { heard_by(client, notices) == texts_for(seat) }
  }
}

// Anything that depends on who is looking goes through here, so that it reaches only that seat.
fn Hall.tell_each(self, text_for: fn(Seat) -> Text) -> List<Notice> {
  claim @stays_inside(result)
  claim @each_hears(result, seat => [text_for(seat)])

  var notices = List<Notice>()
  for seat, member in @members {
    invariant @stays_inside(notices)
    invariant every other, listener in @members {
      if listener.presence is :here(client) {
        if other < seat {
          heard_by(client, notices) == [text_for(other)]
        } else {
          heard_by(client, notices).is_empty()
        }
      }
    }

    if member.presence is :here(client) { notices.push(Notice { client, text: text_for(seat) }) }
  }

  notices
}

fn Hall.tell_all(self, text: Str) -> List<Notice> { @tell_each(_ => text) }
