# Notes

## Open questions
- Should a game also wait through an outage that the server can't see? A wait begins when the last connection ends. If a network just goes silent, its players look quiet until TCP gives up on them, and the band adds rests meanwhile. Telling the two apart would take a heartbeat, which a plain client doesn't send.

## Rules that must always hold
1. Shelves with the same interval and stiffness respond identically to the same dance.
2. My plate creeps only when its shelf's swing exceeds its grip, and falls only on passing the edge.
3. Every plate is always on one shelf or counted as broken, and a broken plate stays broken.
4. The server tells nobody else which standing plates are mine until the game is over, and never tells them my key. (They may work out my plates, from my plays and from what has broken.)
5. Nobody plays out of turn, and a refused play changes nothing.
6. After each dance, I score a point for each of my plates that's still standing, and for nothing else.
7. A neighbor who goes quiet or drops out can't hold up the game for anyone who's connected.
8. If we're all cut off and I'm back with my key within 5 minutes, our game is as we left it, unless the limit of 1,000 waiting halls closed it.
9. Nobody loses their seat in a game for being quiet between lines.
10. Halls that nobody returns to never pile up.

## Other rules that a player would notice
src/rules.txt has the rules of play.
- Three or six players have 6 rounds, four have 8 and five have 5, so that everyone plays last equally often. A game ends early only if every plate is broken.
- Seats go in order of arrival, and the lead passes one seat along in each round.
- A player whose plates are all broken keeps taking turns.
- The plates are dealt evenly over the shelves. A shelf holds one more than the fullest shelf starts with.
- A look, a rejoin and the end of a game list the broken plates, and whose they were.
- A tie on points goes to the player whose standing plates have the most notches left in all, and the ending says so. Players who tie on both share the win.
- A player who runs out of time adds a rest. One whose connection has ended, even by `quit`, runs out after 15 seconds away in each turn, and keeps their seat until the game ends.
- Time is checked once a second, so a turn, a hall's wait or a silence may last up to a second longer.
- Rejoining ends any other connection that holds the seat, and anything more that it has sent is ignored. A wrong key ends the connection that gave it.
- A key stays the same from one game to the next, until its player's seat is given up.
- When a hall's last connection ends during a game, the hall waits for 5 minutes, and no turn is played or timed out. It gets a new 5 minutes each time that it empties. A `join` or a wrong key neither ends nor lengthens the wait.
- Any seat's key ends the wait, even that of a player who quit. The turn in progress starts afresh: its player has a whole turn, or 15 seconds of it if they're still away. No other rejoining restarts a turn's clock.
- A hall closes when its wait runs out, or with its last connection if no game is on or every player's latest departure was by `quit`. Its keys then stop working, and its name is free.
- At most 1,000 halls wait at once. When one more begins, the one that has waited longest closes.
- Nobody can join a hall during a game, even one that's waiting. Afterward, those who are still there can start another.
- A player in a hall with no game on is closed after 15 minutes of silence, and the others see them leave. That's counted from their own last whole line, even a blank or refused one, or from the end of the hall's last game, whichever is later.
- A player's or a hall's name is 1 to 10 ASCII letters or digits. Case is ignored in all input, and the default hall is `main`.
- A line that's refused gets a reply that begins with "Sorry", and costs neither the turn nor the connection, since people mistype.
- A connection is closed for a line of over 256 bytes, for 10 minutes of silence before it joins a hall or partway through a line, or for falling 64 KB behind in reading, or leaving a write blocked for a minute.
