# Reviews

## 2027-01-08, of commit 4603b2a
No bug found.

### What was tried
All of it was on the built server, over real sockets.
- 2,000 random games for three to six, with computers, quits, rejoins and refused plays, against a separate model of the rules. The turns, refusals, forecasts, scores, notches left, `?` marks, computers' plays and winners all agreed. 501 games ended level on points, and 56 with every plate broken.
- Odd lines: capitals, tabs, CR LF, telnet bytes, names that are too long or not ASCII, 256 and 257 bytes, extreme plate numbers, and a whole game sent in one write.
- The time limits, on the real clock: a 90-second turn, 15 seconds away, a rejoin after 298 and after 302 seconds, a second wait, 10 minutes before joining or partway through a line, and 15 quiet minutes in and out of a game.
- 50 connections trying one key at once, 8,000 games at once against five computers each, a full server, a shutdown during a game, and an old key after a restart.

### For the owner to decide
Each of these follows from a rule in README.md or NOTES.md, but could hurt a player.
1. **Should a stand-in give away the plates of a player who quit?** Its way of choosing is published and has no chance in it, so a rival can work backward from its play. ann, bo and bot-1 start, bo quits, and ann stamps. In 439 of 500 such games, the stand-in's first play identified at least one of bo's plates for certain, and in 26 all three. bo can still come back to that seat. Computer neighbors choose in the same way.
2. **Is it acceptable that the others' notches left are mostly `?`?** The ticket asks for everyone's number, and NOTES.md has the open question. Between the first dance and the last of the random games, 76% of the others' numbers were hidden with three players, 78% with four, 93% with five and 91% with six.
3. **Should one stranger be able to end every waiting game?** A player was cut off from a game with two computers. Another client then sent `join`, `invite`, `invite` and `start` in 1,000 new halls, hanging up each time, which took 0.1 seconds in all. The player's key got "Sorry, no seat is kept for that key."
4. **Should one player be able to drive another out of a hall?** Between games, mal sent `invite` and `uninvite` 100,000 times each, in one burst. ann, who was reading about 1 MB a second, lost her seat within a second, with "You fell too far behind."
5. **Should a full server keep room for a rejoin?** With all 160 connections of a small server in games, a player who came back to a waiting game got "The server is full. Try again later." The hall's 5 minutes don't stop for that. When one other address held every connection, the player did get in.
6. **Should a game play itself out when a player's network goes silent?** To the server, that's a quiet player. A client with two computers stopped reading and writing without closing, with `--turn-time 1s`. The game ran to its end, and a rejoin gave only the roll call, with no result. A player who is seen to drop out just before the game's last play gets no result either: 15 seconds later, their key is refused.
7. **Should anyone be able to start a hall's game?** While ann waited in `main`, a stranger sent `join mal`, `invite`, `start` and `quit`. She was left in a game with two computers, and her friend's `join` was refused.
