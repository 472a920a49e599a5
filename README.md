# The Polka and the Plates

A game for three to six neighbors, people or computers, over TCP. You take turns adding steps to one shared polka, and try to shake down everyone's china except your own.

    stet build
    tmp/main --listen 127.0.0.1:7777

Each player connects with any line-by-line client, such as `nc 127.0.0.1 7777`, and types `join ann`, with a name of their own. Once three are there, anyone types `start`. A turn may take 90 seconds, or what you give as `--turn-time 3m`. Nothing is saved, and nothing is encrypted.

| Type | To |
|-|-|
| `join NAME [HALL]` | meet your neighbors. Each hall has its own game |
| `invite`, `uninvite` | between games, give a seat to a computer neighbor, or send one home |
| `start` | begin a game |
| `stamp`, `hop`, `rest` | add that step to the polka, on your turn |
| `move 4 b` | or carry plate 4 to shelf B, twice in a game |
| `try stamp rest` | see in private how the shelves would swing with those steps added |
| `rejoin HALL KEY` | take your seat back, with the key that you got when you joined |
| `look`, `rules`, `help`, `quit` | |

The last seat has an edge, so each game after a hall's first begins by moving the first seat's player to the last, and the others up.

When your turn runs out, the band adds a rest for you. Your first play in the next 5 seconds of that game is refused as too late, so that it can't spend a turn that you haven't seen.

Anyone who knows a hall's name can join it and start its game, so a private party should pick a name that's hard to guess. So that nobody can flood a neighbor, in any one second a hall accepts at most 30 of `join`, `invite` and `uninvite` together, and each seat at most 10 rejoins. One more is refused as too fast, and can be tried again.

You're told your key as you join, and it works for as long as your seat is kept. Between games, a connection that's seen to end gives up its seat.

If everyone is cut off from a game, the hall waits for 5 minutes, and any player's `rejoin` finds the game as it was left. The wait begins once the server has seen the last connection end, and the hall then counts against that connection's address, or its /48 for IPv6. At most 1,000 halls wait at once. One more closes the hall that has waited longest, among those of the addresses with the most. A full server turns away even a player who comes to rejoin. Between games, a player who types no line for 15 minutes is sent home.

[The rules](src/rules.txt) fit on one screen. On your turn you see what each step would do to each plate, if the dance came next. After each round, the polka is danced:

    The band strikes up for round 2: [X . o X o .]
      shelf interval stiffness  X.oXo.X.oXo.X.oXo.X.oXo.    saucer    dish platter
        A      2         3      333111444222555333666444        +6      +3       -
        B      3         2      444888999999999999999999       +21     +21     +21
        C      3         2      444888999999999999999999       +21     +21     +21
        D      4         1      555355335333888688668666       +18     +12      +6
        E      4         2      444233112_11__1_11__1_11         -       -       -
        F      5         1      555332__2_22__2_22__2_22        +3       -       -
    The china creeps:
      A dish 5                  >>>O.....................| +3
      B saucer 2   bo's         .....................>>>>| CRASH
      B platter 7  bo's         .....................>>>>| CRASH
      C saucer 3   yours        .....................>>>>| CRASH
      D saucer 1                ...>>>>>>>>>>>>>>>>>>O...| +18
      D platter 9               >>>>>>O..................| +6
    Scores: ann 5, bo 4, cy 6
    Notches left: ann 48, bo ?, cy ?

The digits are each shelf's swing, beat by beat. A stamp on every third beat has set B and C rocking, while E hardly moves.

The notches left settle a tie on points: for each of a player's standing plates, the notches between it and the edge, added up. You always see your own number, and the last dance shows everyone's. Until then, another player's is shown as `?` whenever it would hint at which plates are theirs.

## Playing alone
Invite two computer neighbors, or up to five, and start:

    join ann den
    ann arrives. In hall den: ann. Waiting for 2 more, or type invite.
    If you're cut off, type: rejoin den 5f0c9a7e21d84b36a1e7c40d9b2f6835
    invite
    ann invites bot-1. In hall den: ann, bot-1. Waiting for 1 more, or type invite.
    invite
    ann invites bot-2. In hall den: ann, bot-1, bot-2. Type start to dance.
    start

They own plates, score and win like anyone, and stay for the next game. Someone who joins a full hall between games displaces the highest-numbered one. A computer also stands in for a player who types `quit` during a game, until their key takes the seat back. Computers play only while a person is connected, and don't keep a hall open.

### How a computer chooses
It sees just what a person in its seat would, and plays as soon as its turn comes. For each play that it's allowed, it imagines the polka danced straight afterward:
- A standing plate's harm is the notches that it would creep, or 30 if it would break.
- The play is worth the total harm to other players' plates, less three times the total harm to its own, less 30 if it's a move.
- It makes the play that's worth most. Ties go to stamp, then hop, then rest, then moves, by lowest plate number and then earliest shelf letter.

So its plays may hint at its own plates, as yours do.

## What's proved
Most of these proofs are about one game or one hall. The server around them is only tested: that it gives a hall the right player, command and time, tells a `quit` from a lost connection, and delivers the hall's text unchanged to the right connection. So is the way that the screens put a game into words and numbers.

**Shelves and plates**
- Shelves with the same interval and stiffness swing identically to the same polka.
- A stamp that's on time builds a shelf's swing, up to its limit, and any other stamp calms it. Which step falls on each beat, which beats are on time, and the amounts, are only tested, against a plain model.
- In a dance, a plate stays on its shelf, creeps one notch for each beat on which that shelf's swing exceeds its grip, and breaks exactly when that takes it past the edge. No other play brings it nearer to the edge.
- Every plate is on one shelf or counted as broken. No play adds, loses or mends a plate, or changes its owner.
- Each player owns one plate of each kind. That the deal varies is only tested.
- No shelf ever holds more than three plates, or four in a game for five or six.

**Plays and turns**
- Only the seat whose turn it is can play, and a refused play changes nothing in the game or on its clock. Unless its play is too late, that seat can always add a step. It can move any standing plate to another shelf with room, twice in a game and no more.
- A step goes on the end of the polka and touches no plate. A move carries just that plate, and leaves the polka alone. The polka that's danced is the last six steps of the previous one, followed by this round's steps.
- The turn passes seat by seat, and there's a dance once everyone has played. The lead then passes one seat along. The game ends exactly after its last round or when every plate is broken, which is within 36 plays.
- A dance gives each player a point for each of their standing plates, and nothing else scores. The winners are exactly those whom nobody beats on points, and then on notches left. There's always at least one.
- Any number of notches left that's worked out for your screen is the one that would settle a tie. You always get your own. Once the game is over you get everyone's, and they agree with who won. Two things are only tested: that each number is printed by the right name, and that a `?` hides only a number that would hint at an owner.
- When a hall is checked for a late turn, a rest is played exactly if somebody is connected to it, and the player has had their whole turn or has been away for the last 15 seconds of it. Nothing restarts the clock but the end of a turn, or a rejoin when nobody was connected. That the server keeps making this check, in every hall, is only tested.
- A rest for a late turn is noted for just that seat, and forgotten when the game ends. A play within 5 seconds of a noted rest is never made. Only its player hears the refusal, which clears that note. That nothing else makes or clears a note is only tested.

**Seats**
- A newcomer is sent a line made from their seat's key as they join, and the others hear only of the arrival. That the line, typed back, takes the seat is only tested. A seat's key doesn't change during a game.
- While a hall stays open, joining, leaving, `invite` and `uninvite` cost no other person their seat, and no leaving or rejoining changes its game, though a computer's turn may follow. But leaving can close a hall, with its seats and its game: the leaver's own, or one that's waiting if 1,000 are waiting already.
- A `join`, `invite`, `uninvite` or `rejoin` that's refused as too fast changes nothing in its hall. Whether a rejoin is too fast depends only on its own seat's count, which no other key changes. The counting is only tested, against a plain list, and so is that the limits keep a neighbor's flood from disconnecting you.
- Each game after a hall's first moves the first seat's player to the last, and the others up, with their names and keys. A refused `start` moves nobody.
- The end of a game frees just the seats of those who are away.
- When the server sends a connection away, as when its seat is taken by a rejoin, its commands change nothing while the goodbye is waiting to be sent. That it then closes is only tested.

**Computers**
- Unless it's too fast, `invite` works exactly between games, in a hall with a free seat, and gives the next seat and the lowest free number. `uninvite` likewise works exactly between games, when there's a computer neighbor, and removes just the highest-numbered one. A `join` displaces that one only from a full hall, and a refused `join` displaces nobody. A computer neighbor has no key, and keeps its seat when a game ends.
- A computer makes the same play in any two games that look alike from its seat.
- Its play is always allowed, and has just the effect that a person's would. No allowed play is worth more, and ties go in the order given under "How a computer chooses". Working out what a play is worth is only tested, against a plain model.
- It plays only while a person is connected, and only in a computer neighbor's seat, or that of a player who typed `quit` and hasn't come back since.
- No command, lost connection or timer leaves a game on a computer's turn while a person is connected to it. The computers' run of plays always ends.

**Waiting and silence**
- While nobody is connected to a hall, the check for a late turn changes nothing there, and nor does a wrong key or a `join` to its game. Unless it's too fast, any seat's key finds that game as it was left, and starts its turn afresh. That the player is shown it before a computer plays is only tested.
- A hall is due to close exactly when no person is connected, and either no game is on, or every person's latest departure was by `quit`, or the last of them left 5 minutes ago. So it isn't due within 5 minutes of anyone's being cut off from its game. That the server closes the halls that are due, and closes others only for the limit of 1,000, is only tested.
- Given the waiting halls' addresses, longest wait first, the hall that's picked to close is the first of those whose address has the most. So no address has more than its own. Keeping that list, and closing the hall that was picked, is only tested. That an IPv6 /48 is one address is left to the listener's library.
- A player counts as too quiet exactly when no game is on, and 15 minutes have passed since both their last line and the end of the hall's last game. Noting the time of each line, and sending home just those players, is only tested.

**Secrets**
- Nothing that a hall tells you depends on which of the others owns which standing plate, or on another seat's key. That covers the start, a look, anyone's step or move, a refusal, a dance, the scores and notches left, a late turn, joining, leaving, rejoining, inviting, uninviting, whether the hall is due to close or a player is too quiet, and the polka that `try` starts from. You do learn whose plate has broken, and whether a key that you try is right.
- A computer's turn gives away nothing but the play that it chose. That play depends on its seat's plates, and is often enough to work one of them out, even when it's standing in for a player who quit.
- A hall addresses nothing to a connection outside it, and nobody can join it during a game. Rejoining takes only the seat whose key was given.
- These proofs leave out the report of a game's last play, which names every owner, and say nothing about timing. That the server picks the owners independently of where the plates stand, and gives nothing away itself, is only tested. Two scripted games, one with computers, are played partway with all 216 deals for three players.

Three things are proved never to panic, that is, to stop on an internal error: applying a play's rules, choosing and making a computer's play, and ending a late turn. The other proofs say what happens if there's no panic.

## What's checked as it runs
A connection that joins or rejoins a hall doesn't already hold a seat there.

## What's only tested
Besides what's named above: the parser, which reason a refusal gives, opening and closing halls, that keys differ, the limits on a connection, and players who act at once. test/run.stet plays 40 full games at once on real sockets, then 40 against five computers each, and then deserts 1,001, from one address, from two and from 1,001. Last, it floods a hall with 200,000 lines, beside a player who reads 100 KB a second.

## The code
The rules are in src/polka.stet, shelf.stet, board.stet and game.stet, show.stet draws one seat's view of them, and computer.stet chooses a play from that view. hall.stet has the people and computers in one hall, state.stet all the halls and outboxes, command.stet the parser, and talk.stet one connection. game_secrecy.stet and hall_secrecy.stet state what's proved about secrets, and src/proofs/ has lemmas.
