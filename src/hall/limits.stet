// How fast a hall's seats may change hands.
part of hall

// Everyone in a hall is told of each of these, so a flood of them could fill a neighbor's outbox.
// A seat change is a join, an invite or an uninvite.
const seat_change_limit = WindowLimit { n: 30, per: 1s }
const rejoin_limit = WindowLimit { n: 10, per: 1s }

// The window with one more line counted, or none if that line is too fast. Ask after every other
// reason to refuse, so that a refused line doesn't count.
fn with_one_more(window: Window, limit: WindowLimit, now: MonotonicTime) -> Window? {
  var next = copy window
  if next.try_take(limit, now) is :allowed { next } else { none }
}

fn Hall.count_seat_change(edit self, now: MonotonicTime) fails Refusal {
  @seat_changes = with_one_more(@seat_changes, seat_change_limit, now) else fail Refusal.too_fast
}

// A seat change works exactly if it's possible and isn't too fast, and then it's counted. One
// that's refused changes nothing.
spec fn keeps_to_the_limit(
  before: Hall,
  after: Hall,
  now: MonotonicTime,
  is_possible: Bool,
  has_worked: Bool,
) -> Bool {
  counted = with_one_more(before.seat_changes, seat_change_limit, now)
  has_worked == (is_possible and counted is not none)
    and if has_worked { after.seat_changes == counted } else { after == before }
}
