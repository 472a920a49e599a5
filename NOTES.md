# Notes

## Rules that must always hold
1. Shelves with the same interval and stiffness respond identically to the same dance.
2. My plate creeps only when its shelf's swing exceeds its grip, and falls only on passing the edge.
3. Every plate is always on one shelf or counted as broken, and a broken plate stays broken.
4. The server tells nobody else which standing plates are mine until the game is over, and never tells them my key. (They may work out my plates, from the plays made in my seat and from what has broken.) A computer's plates are just as secret.
5. Nobody plays out of turn, and a refused play changes nothing in the game or on its clock.
6. After each dance, I score a point for each of my plates that's still standing, and for nothing else.
7. A neighbor who goes quiet or drops out can't hold up the game for anyone who's connected.
8. If we're all cut off and I'm back with my key within 5 minutes, our game is as we left it, unless the limit of 1,000 waiting halls closed it.
9. Nobody loses their seat in a game for being quiet between lines.
10. Halls that nobody returns to never pile up.
11. A computer never peeks. Its play depends only on what a person in its seat could see.
12. A computer plays by the same rules as I do, and never in my seat unless I've quit.
13. Computers never stall a game, keep a hall open, or play on with nobody there.
14. Any number of notches that I'm shown for a player is the one that would settle a tie if the game ended now.
15. When a game ends level on points, the last numbers shown agree with who won.
16. From the moment I join, and for as long as my seat is kept, I have a key to it that nobody else is told.
17. The limit of 1,000 never closes my hall while some address has more halls waiting than the address of the last player to leave my hall. That player may be a hall-mate, and not me.
18. Nothing that others in my hall send can disconnect me while I read 100 KB a second, or make my own rejoin too fast, unless they have my key.

## Other rules that a player would notice
src/rules.txt has the rules of play.
- Three or six players have 6 rounds, four have 8 and five have 5, so that everyone plays last equally often. A game ends early only if every plate is broken.
- Seats go in order of arrival, and the lead passes one seat along in each round. Each game after a hall's first starts by moving whoever has the first seat, person or computer, to the last. Everyone keeps their name and key, and a refused `start` moves nobody.
- A player whose plates are all broken keeps taking turns.
- The plates are dealt evenly over the shelves. A shelf holds one more than the fullest shelf starts with.
- A look, a rejoin and the end of a game list the broken plates, and whose they were.
- A tie on points goes to the player whose standing plates have the most notches left in all, and the ending says so. Players who tie on both share the win.
- Wherever the scores are shown, the next line gives the notches left, for the same names in the same order. A standing plate counts from 24 at the wall to 0 on the edge, and a broken one counts 0. A dance's report has the numbers as that dance left them.
- A player always sees their own notches left, and the last dance shows everyone's. Before that, another player's number is shown if it would be the same however the plates that are secret from the reader were dealt, and is `?` otherwise.
- A player who runs out of time adds a rest. One whose latest departure was a lost connection runs out after 15 seconds away in each turn, and keeps their seat until the game ends.
- A player's first play within 5 seconds after the band's latest rest for them is refused as too late, whoever's turn it is, and even if they've rejoined in between. A `move` that couldn't be made counts as that play, but a line that isn't understood doesn't. The end of the game ends the 5 seconds.
- A computer stands in for a player whose latest departure was by `quit`, with their name, plates, score and moves, until their key takes the seat back or the end of the game frees it.
- Between games, `invite` gives the next seat to a computer neighbor, named bot-1, bot-2 and so on by the lowest free number, and `uninvite` sends the highest-numbered one home. They count toward the three and the six, stay for the next game, and have no key.
- Someone who joins a full hall between games displaces its highest-numbered computer neighbor, and takes the last seat. A refused `join` displaces nobody.
- A computer plays as soon as its turn comes, if a person is connected. If a key ends a wait on its turn, the player is first shown the game as it was left.
- A computer isn't company. It's never sent home for silence, and a hall waits or closes by its people alone.
- Time is checked once a second, so a turn, a hall's wait or a silence may last up to a second longer.
- Rejoining ends any other connection that holds the seat, and anything more that it has sent is ignored. A wrong key ends the connection that gave it.
- A newcomer is told their key straight after their arrival, and each opening repeats it. It works at once, and stays the same until the seat is given up. Between games, a connection that's seen to end gives up its seat and its key.
- When a hall's last connection ends during a game, the hall waits for 5 minutes, and no turn is played or timed out. The wait begins only when the server sees that connection end, and there's no heartbeat. A hall gets a new 5 minutes each time that it empties. A `join` or a wrong key neither ends nor lengthens the wait.
- Any seat's key ends the wait, even that of a player who quit. The turn in progress starts afresh: its player has a whole turn, or 15 seconds of it if they're still cut off. No other rejoining restarts a turn's clock.
- A hall closes when its wait runs out, or with its last connection if no game is on or every person's latest departure was by `quit`. Its keys then stop working, and its name is free.
- At most 1,000 halls wait at once. Each counts against the address of its last connection to end, even one that ended by `quit`, and an IPv6 /48 is one address. When one more begins, it's counted too. Of the halls of the address or addresses with the most, the one that has waited longest closes.
- Nobody can join a hall during a game, even one that's waiting. Afterward, those who are still there can start another.
- A player in a hall with no game on is closed after 15 minutes of silence, and the others see them leave. That's counted from their own last whole line, even a blank or refused one, or from the end of the hall's last game, whichever is later.
- A person's or a hall's name is 1 to 10 ASCII letters or digits. Case is ignored in all input, and the default hall is `main`.
- In any one second, a hall accepts at most 30 of `join`, `invite` and `uninvite` together, and each seat at most 10 rejoins. Any other refusal comes before "too fast", and no refused line counts. Leaving is never refused. A hall that has closed and opened again, or a seat that's new, starts from none.
- A line that's refused gets a reply that begins with "Sorry", and costs neither the turn nor the connection, since people mistype.
- A connection is closed for a line of over 256 bytes, for 10 minutes of silence before it joins a hall or partway through a line, or for falling 64 KB behind in reading, or leaving a write blocked for a minute.
