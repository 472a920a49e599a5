# The Polka and the Plates

This is a server for a game of rhythm and china, for three to six neighbors, who may be people or computers. Each of you secretly owns three plates on the shelves of a dance hall. You take turns adding steps to one shared polka, which sets the shelves rocking, and you try to shake down everyone's china except your own. [The rules](src/rules.txt) fit on one screen.

## Starting a server
Build the server and start it:

    stet build
    tmp/main --listen 127.0.0.1:7777

A turn may take 90 seconds, unless you add an option such as `--turn-time 3m`. The least is `1s`. The server exits with 2 for a bad option, and with 1 if it can't listen. On SIGTERM, it says good night to everyone and exits with 0.

## Playing a game
In another terminal, connect with any line-by-line client, such as `nc 127.0.0.1 7777`. Here ann types `join ann den`, and then `invite` twice, to play against two computers. You can type the same lines. Your key and your deal will differ, and so will the computers' plays and the numbers that follow from them.

    Welcome to The Polka and the Plates! Type join NAME, rules, or help.
    join ann den
    ann arrives. In hall den: ann. Waiting for 2 more, or type invite.
    If you're cut off, type: rejoin den 3dffb65b8ed69112c4a36bce2752fb65
    invite
    ann invites bot-1. In hall den: ann, bot-1. Waiting for 1 more, or type invite.
    invite
    ann invites bot-2. In hall den: ann, bot-1, bot-2. Type start to dance.

She types `start`. The picture shows where each plate stands between the wall and the edge. The columns show how many notches it would creep if she added that step and the dance came next.

    start
    ann starts the game, with 90s for each turn. Only you know your plates.
    If you're cut off, type: rejoin den 3dffb65b8ed69112c4a36bce2752fb65

    Round 1 of 6. The polka: no steps yet
                                                           if danced with one more
                                wall                  edge   stamp     hop    rest
    Shelf A: interval 2, stiffness 3, room for 2
        dish 4                  O........................|     +16       -       -
    Shelf B: interval 3, stiffness 2, room for 2
        platter 7               O........................|       -      +6       -
    Shelf C: interval 3, stiffness 2, room for 1
        dish 6     yours        O........................|       -      +9       -
        platter 8  yours        O........................|       -      +6       -
    Shelf D: interval 4, stiffness 1, room for 2
        saucer 1   yours        O........................|      +6     +16       -
    Shelf E: interval 4, stiffness 2, room for 1
        saucer 2                O........................|       -      +8       -
        platter 9               O........................|       -       -       -
    Shelf F: interval 5, stiffness 1, room for 1
        saucer 3                O........................|      +6     +14       -
        dish 5                  O........................|       -     +14       -
    Broken: 0 of 9 plates.
    Scores: ann 0, bot-1 0, bot-2 0
    Notches left: ann 72, bot-1 72, bot-2 72
    Your turn: stamp, hop, rest, or move PLATE SHELF (2 left).

She types `stamp`. Once everyone has played, the polka is danced:

    stamp
    ann adds a stamp: [X]
    It's bot-1's turn.
    bot-1 carries dish 4 to shelf B.
    It's bot-2's turn.
    bot-2 adds a stamp: [X X]

    The band strikes up for round 1: [X X]
      shelf interval stiffness  XXXXXXXXXXXXXXXXXXXXXXXX    saucer    dish platter
        A      2         3      314253647586979797979797       +18     +16     +14
        B      3         2      42_42_42_42_42_42_42_42_         -       -       -
        C      3         2      42_42_42_42_42_42_42_42_         -       -       -
        D      4         1      531_531_531_531_531_531_        +6       -       -
        E      4         2      42_42_42_42_42_42_42_42_         -       -       -
        F      5         1      531_531_531_531_531_531_        +6       -       -
    The china creeps:
      D saucer 1   yours        >>>>>>O..................| +6
      F saucer 3                >>>>>>O..................| +6
    Scores: ann 3, bot-1 3, bot-2 3
    Notches left: ann 66, bot-1 ?, bot-2 ?

The digits are each shelf's swing, beat by beat. Every second stamp is on time for shelf A, which builds a big swing, but its only plate was carried away just before the dance. The game goes on like this for six rounds. Each dance gives you a point for each of your plates that still stands, and the most points win.

The notches left settle a tie on points. They are the notches between each of a player's standing plates and the edge, added up. You always see your own number, and the last dance shows everyone's. Until then, another player's is shown as `?` whenever it would hint at which plates are theirs.

To play with other people, have each of them join the same hall under a name of their own. Once three seats are filled, anyone can type `start`. When the game ends, those who are still there can start another. The last seat has an edge, so each later game begins by moving the first seat's player to the last, and the others up.

| Type | To |
|-|-|
| `join NAME [HALL]` | meet your neighbors. Each hall has its own game, and the default is `main` |
| `invite`, `uninvite` | between games, give a seat to a computer neighbor, or send one home |
| `start` | begin a game |
| `stamp`, `hop`, `rest` | add that step to the polka, on your turn |
| `move 4 b` | or carry plate 4 to shelf B, twice in a game |
| `try stamp rest` | see in private how the shelves would swing with those steps added |
| `rejoin HALL KEY` | take your seat back, with the key that you got when you joined |
| `look`, `rules`, `help` | see the hall, the rules or the list of commands |
| `quit` | go home |

### If you're late or cut off
When your turn runs out, the band adds a rest for you. If you lose your connection during a game, your seat is kept until the game ends, and your key takes it back. If everyone is cut off, the hall waits, and any player's key finds the game as it was left. Between games, a connection that's seen to end gives up its seat and its key.

### Computers
Computer neighbors own plates, score and win like anyone, and they stay for the next game. Someone who joins a full hall between games displaces the highest-numbered one. A computer also stands in for a player who types `quit` during a game, until their key takes the seat back. Computers play only while a person is connected, and they don't keep a hall open.

### How a computer chooses
It sees just what a person in its seat would, and plays as soon as its turn comes. For each play that it's allowed, it imagines the polka danced straight afterward:
- A standing plate's harm is the notches that it would creep, or 30 if it would break.
- The play is worth the total harm to other players' plates, less three times the total harm to its own, less 30 if it's a move.
- It makes the play that's worth most. Ties go to stamp, then hop, then rest, then moves, by lowest plate number and then earliest shelf letter.

So its plays may hint at its own plates, as yours do.

## Limits
**Privacy and storage**
- Nothing is saved, and nothing is encrypted.
- Anyone who knows a hall's name can join it between games and start its game, so a private party should pick a name that's hard to guess.

**Turns**
- A player who has lost their connection gets only 15 seconds of each turn.
- Your first play within 5 seconds of the band's rest for you, in the same game, is refused as too late. That keeps it from spending a turn that you haven't seen.
- A player who misses a game's end is never shown its result.

**Floods**
- In any one second, a hall accepts at most 30 of `join`, `invite` and `uninvite` together, and each seat accepts at most 10 rejoins. One more is refused as too fast, and can be tried again.
- A hall's 30 a second are shared, so a member who keeps using them up can keep newcomers out.

**Waiting halls**
- A deserted game waits for 5 minutes, from when the server sees its last connection end. The hall then counts against that connection's address, or its /48 for IPv6.
- At most 1,000 halls wait at once. One more closes the hall that has waited longest, among those of the addresses with the most.
- A hall-mate who leaves after you can get your waiting hall closed, by deserting 1,000 games.
- A full server turns away even a player who comes to rejoin.

**Connections**
- The name of a person or a hall has 1 to 10 ASCII letters or digits.
- A line of more than 256 bytes closes its connection, and so does a wrong key.
- A connection is closed after 10 minutes of silence, if it hasn't joined a hall or is partway through a line. Between games, a player who types no line for 15 minutes is sent home.
- Telnet's keepalive counts as part of a line. It spoils the next command, and closes a player after 10 quiet minutes.
- A connection is closed if it falls 64 KB behind in reading, or leaves a write blocked for a minute.

## What's proved
`stet prove` proves the following. Most of it is about one game or one hall, and the server around them is [only tested](#whats-only-tested).

**Shelves and plates**
- Shelves with the same interval and stiffness swing identically to the same polka.
- A stamp that's on time builds a shelf's swing, up to its limit, and any other stamp calms it.
- In a dance, a plate stays on its shelf, creeps one notch for each beat on which that shelf's swing exceeds its grip, and breaks exactly when that takes it past the edge. No other play brings it nearer to the edge.
- Every plate is on one shelf or counted as broken. No play adds, loses or mends a plate, or changes its owner.
- Each player owns one plate of each kind.
- No shelf ever holds more than three plates, or four in a game for five or six.

**Plays and turns**
- Only the seat whose turn it is can play, and a refused play changes nothing in the game or on its clock. Unless its play is too late, that seat can always add a step. It can move any standing plate to another shelf with room, twice in a game and no more.
- A step goes on the end of the polka and touches no plate. A move carries just that plate, and leaves the polka alone. The polka that's danced is the last six steps of the previous one, followed by this round's steps.
- The turn passes seat by seat, and there's a dance once everyone has played. The lead then passes one seat along. The game ends exactly after its last round or when every plate is broken, which is within 36 plays.
- A dance gives each player a point for each of their standing plates, and nothing else scores. The winners are exactly those whom nobody beats on points, and then on notches left. There's always at least one.
- Any number of notches left that's worked out for your screen is the one that would settle a tie. You always get your own. Once the game is over you get everyone's, and they agree with who won.
- When a hall is checked for a late turn, a rest is played exactly if somebody is connected to it, and the player has had their whole turn or has been away for the last 15 seconds of it. Nothing restarts the clock but the end of a turn, or a rejoin when nobody was connected.
- A rest for a late turn is noted for just that seat, and forgotten when the game ends. A play is refused as too late exactly when it comes within 5 seconds of its seat's noted rest. The hall then clears that note, changes nothing else and tells the others nothing.

**Seats**
- A newcomer is sent a line made from their seat's key as they join, and the others hear only of the arrival. A seat's key doesn't change during a game.
- While a hall stays open, joining, leaving, `invite` and `uninvite` cost no other person their seat. Leaving and rejoining don't change its game, though a computer's turn may follow.
- A hall takes a rejoin exactly if the key is one of its seats' and that seat's count allows it. No other key changes that count.
- A `join`, `invite`, `uninvite` or `rejoin` that a hall refuses changes nothing in it.
- Each game after a hall's first moves the first seat's player to the last, and the others up, with their names and keys. A refused `start` moves nobody.
- The end of a game frees just the seats of those who are away.
- When the server sends a connection away, as when its seat is taken by a rejoin, its commands change nothing while the goodbye is waiting to be sent.

**Computers**
- Unless it's too fast, `invite` works exactly between games, in a hall with a free seat, and gives the next seat and the lowest free number. `uninvite` likewise works exactly between games, when there's a computer neighbor, and removes just the highest-numbered one. A `join` displaces that one only from a full hall. A computer neighbor has no key, and keeps its seat when a game ends.
- A computer makes the same play in any two games that look alike from its seat.
- Its play is always allowed, and has just the effect that a person's would. It rates no allowed play higher, and ties go in the order given under "How a computer chooses".
- It plays only while a person is connected, and only in a computer neighbor's seat, or that of a player who typed `quit` and hasn't come back since.
- No command, lost connection or timer leaves a game on a computer's turn while a person is connected to it. The computers' run of plays always ends.

**Waiting and silence**
- While nobody is connected to a hall, the check for a late turn changes nothing there, and nor does a wrong key or a `join` to its game. Unless it's too fast, any seat's key finds that game as it was left, and starts its turn afresh.
- A hall is due to close exactly when no person is connected, and either no game is on, or every person's latest departure was by `quit`, or the last of them left 5 minutes ago. So it isn't due within 5 minutes of anyone's being cut off from its game.
- Given a list of the waiting halls' addresses, the place that's picked to close is the first of those whose address appears most often.
- A player counts as too quiet exactly when no game is on, and 15 minutes have passed since both their last noted line and the end of the hall's last game.

**Secrets**

These proofs leave out the report of a game's last play, which names every owner, and they say nothing about timing.
- Nothing that a hall tells you depends on which of the others owns which standing plate, or on another seat's key. That covers the start, a look, anyone's step or move, a refusal, a dance, the scores and notches left, a late turn, joining, leaving, rejoining, inviting, uninviting, whether the hall is due to close or a player is too quiet, and the polka that `try` starts from. You do learn whose plate has broken, and whether a key that you try is right.
- A computer's turn gives away nothing but the play that it chose. That play depends on its seat's plates, and is often enough to work one of them out, even when it's standing in for a player who quit.
- A hall addresses nothing to a connection outside it, and nobody can join it during a game. Rejoining takes only the seat whose key was given.

**Internal errors**

Three things are proved never to panic, that is, to stop on an internal error: applying a play's rules, choosing and making a computer's play, and ending a late turn. The other proofs say what happens if there's no panic.

## What's checked as it runs
Each time that a connection joins or rejoins a hall, the server checks that it doesn't already hold a seat there.

## What's only tested
`stet test --scripts` runs the tests. They are all that stands behind the following.

- **The server.** It parses each line, gives a hall the right player, command and time, and tells a `quit` from a lost connection. It delivers a hall's text unchanged to the right connection, and a refusal to just the one that was refused. It enforces the limits on a connection, closes one that it has sent away, and copes with players who act at once.
- **The screens.** They put a game into the right words and numbers, and print each number by the right name. A `?` hides only a number that would hint at an owner. A refusal gives the right reason.
- **The swing.** Which step falls on each beat, which beats are on time, and how much they add or take away are compared with a plain model.
- **A computer's sums.** What each play is worth is compared with a plain model.
- **The deal.** It varies, the owners are picked independently of where the plates stand, and the server itself gives none of them away. Two scripted games, one with computers, are played partway with all 216 deals for three players.
- **Keys.** They differ, and the line that a newcomer is sent takes their seat when it's typed back. A player who ends a wait is shown the game before a computer plays.
- **Clocks.** The server keeps checking every hall for a late turn. Nothing else notes a rest, and only a late play or the end of the game clears one. The server notes the time of each line, and sends home just those who are too quiet.
- **Floods.** The counting of the 30 and the 10 is compared with a plain list. Those limits keep a neighbor's flood from disconnecting you.
- **Opening and closing halls.** The server closes the halls that are due, and closes others only for the limit of 1,000. It lists the waiting halls under the right addresses, longest wait first, and closes the one that was picked.

test/run.stet runs the built server on real sockets. It plays 40 full games at once, and then 40 against five computers each. It deserts 1,001 games, from one address, from two and from 1,001. Last, it floods a hall with 200,000 lines, beside a player who reads 100 KB a second.

That an IPv6 /48 is one address is left to the listener's library, and no test here checks it.

## The code
| In src/ | You'll find |
|-|-|
| polka.stet, shelf.stet, board.stet, game.stet | the rules of one game. A `Board` is the plates on their shelves |
| computer.stet | how a computer chooses a play from its seat's view |
| hall.stet, hall/ | the people and computers in one `Hall`, with a file for each kind of rule |
| refusal.stet | each reason for which a hall refuses a line, and what else that does |
| show.stet | the words and pictures that a hall sends |
| state.stet, waiting.stet | all the halls and clients, and the halls that are waiting |
| command.stet, talk.stet, main.stet | the parser, one connection, and the options |
| game_secrecy.stet, hall_secrecy.stet, proofs/ | what's proved about secrets, and lemmas |
| main.tests, scenes/ | tests that run the whole server on a simulated network and clock |
