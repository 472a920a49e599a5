# Notes

## Open questions
SPEC.md is a short brief. These readings of it are the ones that the owner might want changed.
- Whose is "its grip"? It's taken to be the plate's, since shelves with the same interval and stiffness have to respond identically.
- Players may move a plate, yet a plate "moves only when its shelf's swing exceeds its grip". So a plate that a player moves changes shelf and keeps its distance from the edge. Only the dance brings it closer.
- Does a secret outlive its plate? Here a plate's owner is named when it breaks, since the scores would give that away, and all owners are named at the end.
- Does the polka grow without end? Here the band keeps only the last six steps from one round to the next, so that every new step still matters.
- Should a game wait when everyone is cut off at once? Here it's lost with its last connection, and the keys stop working. An empty hall could be kept for a few minutes instead, with a limit on how many are kept.
- Should a hall keep strangers out? Here anyone who knows its name can take a seat, start the game before the others arrive, or sit there for good, and nobody can remove them. Players can only pick another hall. A hall could have a host or a password instead.
- Should a quiet player keep their connection forever? Here they do once they've joined a hall, so idle ones can fill the server, which then turns away even a player who comes to rejoin. A full server could drop those who aren't in a game instead.

## Rules that must always hold
1. Shelves with the same interval and stiffness respond identically to the same dance.
2. My plate creeps only when its shelf's swing exceeds its grip, and falls only on passing the edge.
3. Every plate is always on one shelf or counted as broken, and a broken plate stays broken.
4. The server tells nobody else which standing plates are mine until the game is over, and never tells them my key. (They may work out my plates, from my plays and from what has broken.)
5. Nobody plays out of turn, and a refused play changes nothing.
6. After each dance, I score a point for each of my plates that's still standing, and for nothing else.
7. A neighbor who goes quiet or drops out can't hold up the game.

## Other rules that a player would notice
src/rules.txt has the rules of play.
- Three or six players have 6 rounds, four have 8 and five have 5, so that everyone plays last equally often. A game ends early only if every plate is broken.
- Seats go in order of arrival, and the lead passes one seat along in each round.
- A player whose plates are all broken keeps taking turns.
- The plates are dealt evenly over the shelves. A shelf holds one more than the fullest shelf starts with.
- A look, a rejoin and the end of a game list the broken plates, and whose they were.
- Players who tie on both points and notches share the win.
- A player who runs out of time adds a rest. One whose connection has ended, even by `quit`, runs out after 15 seconds away in each turn, and keeps their seat until the game ends. Time is checked once a second, so a turn may last up to a second longer.
- Rejoining ends any other connection that holds the seat, and anything more that it has sent is ignored. A wrong key ends the connection that gave it.
- A key stays the same from one game to the next, until its player's seat is given up.
- A hall closes when its last connection ends, and any game in it is lost.
- Nobody can join a hall during a game. Afterward, those who are still there can start another.
- A player's or a hall's name is 1 to 10 ASCII letters or digits. Case is ignored in all input, and the default hall is `main`.
- A line that's refused gets a reply that begins with "Sorry", and costs neither the turn nor the connection, since people mistype.
- A connection is closed for a line of over 256 bytes, for 10 minutes of silence before it joins a hall or partway through a line, or for falling 64 KB behind in reading, or leaving a write blocked for a minute.
