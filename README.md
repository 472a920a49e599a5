# The Polka and the Plates

A game for three to six neighbors, over TCP. You take turns adding steps to one shared polka, and try to shake down everyone's china except your own.

    stet build
    tmp/main --listen 127.0.0.1:7777

Each player connects with any line-by-line client, such as `nc 127.0.0.1 7777`, and types `join ann`, with a name of their own. Once three are there, anyone types `start`. A turn may take 90 seconds, or what you give as `--turn-time 3m`. Nothing is saved, and nothing is encrypted.

| Type | To |
|-|-|
| `join NAME [HALL]` | meet your neighbors. Each hall has its own game |
| `start` | begin a game |
| `stamp`, `hop`, `rest` | add that step to the polka, on your turn |
| `move 4 b` | or carry plate 4 to shelf B, twice in a game |
| `try stamp rest` | see in private how the shelves would swing with those steps added |
| `rejoin HALL KEY` | take your seat back, with the key that you got at the start |
| `look`, `rules`, `help`, `quit` | |

[The rules](src/rules.txt) fit on one screen. On your turn you see what each step would do to each plate. After each round, the polka is danced:

    The band strikes up for round 2: [X . o X o .]
      shelf interval stiffness  X.oXo.X.oXo.X.oXo.X.oXo.    saucer    dish platter
        A      2         3      333111444222555333666444        +6      +3       -
        B      3         2      444888999999999999999999       +21     +21     +21
        C      3         2      444888999999999999999999       +21     +21     +21
        D      4         1      555355335333888688668666       +18     +12      +6
        E      4         2      444233112_11__1_11__1_11         -       -       -
        F      5         1      555332__2_22__2_22__2_22        +3       -       -
    The china creeps:
      A dish 5                  >>>O.....................| +3
      B saucer 2   bo's         .....................>>>>| CRASH
      B platter 7  bo's         .....................>>>>| CRASH
      C saucer 3   yours        .....................>>>>| CRASH
      D saucer 1                ...>>>>>>>>>>>>>>>>>>O...| +18
      D platter 9               >>>>>>O..................| +6
    Scores: ann 5, bo 4, cy 6

The digits are each shelf's swing, beat by beat. A stamp on every third beat has set B and C rocking, while E hardly moves.

## What's proved
- Shelves with the same interval and stiffness swing identically to the same polka.
- A stamp that's on time builds a shelf's swing, up to its limit, and any other stamp calms it. Which beats are on time, and the amounts, are only tested, against a plain model.
- In a dance, a plate creeps one notch for each beat on which its shelf's swing exceeds its grip, and breaks exactly when that takes it past the edge. No other play brings it nearer to the edge.
- Every plate is on one shelf or counted as broken. No play adds, loses or mends a plate, or changes its owner.
- Only the seat whose turn it is can play, it can always add a step, and a refused play changes nothing. The order of the turns, and that each round ends in a dance, are only tested.
- A dance gives each player a point for each of their standing plates, and nothing else scores.
- Asked who owns a plate, the game tells only its owner, until it breaks or the game is over. That the screens give nothing else away, and reach the right connection, is only tested.

The rest is tested: the deal, the limits on moves, the winners, the screens, halls, turn times, rejoining, and players who act at once. test/run.stet plays 40 full games at once on real sockets. That a game has three to six players is also checked as it starts.

## The code
The rules are in src/polka.stet, shelf.stet, hall.stet and game.stet, and show.stet draws them. party.stet has the people in one hall, state.stet all the halls and outboxes, command.stet the parser, and talk.stet one connection.
