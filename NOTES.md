# Notes

## Rules that must always hold
1. Shelves with the same interval and stiffness respond identically to the same dance.
2. My plate creeps only when its shelf's swing exceeds its grip, and falls only on passing the edge.
3. Every plate is always on one shelf or counted as broken, and a broken plate stays broken.
4. The server tells nobody else which standing plates are mine until the game is over. (They may work out my plates, from the plays made in my seat and from what has broken.) A computer's plates are just as secret.
5. Nobody plays out of turn, and a refused play changes nothing in the game or on its clock.
6. After each dance, I score a point for each of my plates that's still standing, and for nothing else.
7. A neighbor who goes quiet or drops out can't hold up the game for anyone who's connected.
8. If we're all cut off and I'm back with my key within 5 minutes, our game is as we left it, unless the limit of 1,000 waiting halls closed it.
9. Nobody loses their seat in a game for being quiet between lines.
10. Halls that nobody returns to never pile up.
11. A computer never peeks. Its play depends only on what a person in its seat could see.
12. A computer plays by the same rules as I do, and never in my seat unless I've quit.
13. Computers never stall a game, keep a hall open, or play on with nobody there.
14. Any number of notches that I'm shown for a player is the one that would settle a tie if the game ended now, so the last numbers agree with who won.
15. From the moment I join, and for as long as my seat is kept, I have a key to it that nobody else is ever told.
16. Nothing that others in my hall send can disconnect me while I read 100 KB a second, or make my own rejoin too fast, unless they have my key.
17. The limit of 1,000 never closes my hall while some address has more halls waiting than the address of the last player to leave my hall. That player may be a hall-mate, and not me.

## Other rules that a player would notice
These are the ones that SPEC.md, README.md and src/rules.txt don't give.

**The game**
- Three or six players have 6 rounds, four have 8 and five have 5, so that everyone plays last equally often.
- Seats go in order of arrival, and someone who displaces a computer neighbor takes the last.
- The plates are dealt evenly over the shelves.
- A player whose plates are all broken keeps taking turns.
- A look, a rejoin and the end of a game list the broken plates, and whose they were.
- The ending says so when the notches left have settled a tie. Players who tie on those too share the win.
- Wherever the scores are shown, the next line gives the notches left, for the same names in the same order. A dance's report has the numbers as that dance left them.
- Another player's notches left are shown exactly if they would be the same however the plates that are secret from the reader were dealt.

**Seats and keys**
- A stand-in has the name, plates, score and moves of the player who quit. Computer neighbors are named bot-1, bot-2 and so on, and are never sent home for silence.
- A key works at once, stays the same until its seat is given up, and is repeated in each opening. Using it ends any other connection that holds the seat.
- A hall that closes takes its keys with it, and its name is free.

**Time**
- Time is checked once a second, so a turn, a hall's wait or a silence may last up to a second longer.
- A play can be too late whoever's turn it is, and even after a rejoin. The 5 seconds run from the band's latest rest for that player. A `move` that couldn't be made counts as the late play, but a line that isn't understood doesn't.
- A hall gets a new 5 minutes each time that it empties. There's no heartbeat to find a connection that has gone silent.
- Any seat's key ends a wait, even that of a player who quit. If it's the turn of someone who is still cut off, they get 15 seconds from then.
- A waiting hall counts against its last connection even if that ended by `quit`. The hall that passes the limit of 1,000 is counted too, in choosing which one closes.
- Any whole line ends a silence, even a blank or refused one. The others see a player who is sent home leave.

**Lines**
- Case is ignored in all input.
- A line that's refused gets a reply that begins with "Sorry". It doesn't cost the turn, and only a wrong key costs the connection, since people mistype.
- Any other refusal comes before "too fast", and no refused line counts toward the 30 or the 10. Leaving is never refused. A hall that has closed and opened again, or a seat that's new, starts from none.
