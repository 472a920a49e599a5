// Who is told what. show.stet has the words.
part of hall

pub data Notice { client: ClientId, text: Text }

// Nothing is addressed to a connection that isn't in this hall.
spec fn Hall.stays_inside(self, notices: [Notice]) -> Bool {
  every notice in notices { @has(notice.client) }
}

spec fn heard_by(client: ClientId, notices: [Notice]) -> [Text] {
  notices.filter(notice => notice.client == client).map(notice => notice.text)
}

// Each player who is connected hears just the texts for their seat, in that order.
spec fn Hall.each_hears(self, notices: [Notice], texts_for: fn(Seat) -> [Text]) -> Bool {
  every seat, member in @members {
    if member.presence is :here(client) { heard_by(client, notices) == texts_for(seat) }
  }
}

// Anything that depends on who is looking goes through here, so that it reaches only that seat.
fn Hall.tell_each(self, text_for: fn(Seat) -> Text) -> List<Notice> {
  claim @stays_inside(result)
  claim @each_hears(result, seat => [text_for(seat)])

  var notices = List<Notice>()
  for seat, member in @members {
    invariant @stays_inside(notices)
    invariant every other, listener in @members {
      if listener.presence is :here(client) {
        if other < seat {
          heard_by(client, notices) == [text_for(other)]
        } else {
          heard_by(client, notices).is_empty()
        }
      }
    }

    if member.presence is :here(client) { notices.push(Notice { client, text: text_for(seat) }) }
  }

  notices
}

fn Hall.tell_all(self, text: Str) -> List<Notice> { @tell_each(_ => text) }
