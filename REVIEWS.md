# Reviews

## 2027-01-08, of commit 4603b2a
No bug found.

### What was tried
All of it was on the built server, over real sockets.
- 2,000 random games for three to six, with computers, quits, rejoins and refused plays, against a separate model of the rules. The turns, refusals, forecasts, scores, notches left, `?` marks, computers' plays and winners all agreed. 501 games ended level on points, and 56 with every plate broken.
- Odd lines: capitals, tabs, CR LF, telnet bytes, names that are too long or not ASCII, 256 and 257 bytes, extreme plate numbers, and a whole game sent in one write.
- The time limits, on the real clock: a 90-second turn, 15 seconds away, a rejoin after 298 and after 302 seconds, a second wait, 10 minutes before joining or partway through a line, and 15 quiet minutes in and out of a game.
- 50 connections trying one key at once, 8,000 games at once against five computers each, a full server, a shutdown during a game, and an old key after a restart.

### For the owner to decide
Each of these follows from a rule in README.md or NOTES.md, but could hurt a player.
1. **Should a stand-in give away the plates of a player who quit?** Its way of choosing is published and has no chance in it, so a rival can work backward from its play. ann, bo and bot-1 start, bo quits, and ann stamps. In 439 of 500 such games, the stand-in's first play identified at least one of bo's plates for certain, and in 26 all three. bo can still come back to that seat. Computer neighbors choose in the same way.
2. **Is it acceptable that the others' notches left are mostly `?`?** The ticket asks for everyone's number, and NOTES.md has the open question. Between the first dance and the last of the random games, 76% of the others' numbers were hidden with three players, 78% with four, 93% with five and 91% with six.
3. **Should one stranger be able to end every waiting game?** A player was cut off from a game with two computers. Another client then sent `join`, `invite`, `invite` and `start` in 1,000 new halls, hanging up each time, which took 0.1 seconds in all. The player's key got "Sorry, no seat is kept for that key."
4. **Should one player be able to drive another out of a hall?** Between games, mal sent `invite` and `uninvite` 100,000 times each, in one burst. ann, who was reading about 1 MB a second, lost her seat within a second, with "You fell too far behind."
5. **Should a full server keep room for a rejoin?** With all 160 connections of a small server in games, a player who came back to a waiting game got "The server is full. Try again later." The hall's 5 minutes don't stop for that. When one other address held every connection, the player did get in.
6. **Should a game play itself out when a player's network goes silent?** To the server, that's a quiet player. A client with two computers stopped reading and writing without closing, with `--turn-time 1s`. The game ran to its end, and a rejoin gave only the roll call, with no result. A player who is seen to drop out just before the game's last play gets no result either: 15 seconds later, their key is refused.
7. **Should anyone be able to start a hall's game?** While ann waited in `main`, a stranger sent `join mal`, `invite`, `start` and `quit`. She was left in a game with two computers, and her friend's `join` was refused.

## 2027-01-08, of commit 1a1fc8a
No bug found. This review looked where the one above didn't.

### What was tried
All of it was on the built server, over real sockets.
- The drawings, against a separate model of src/rules.txt: `try` with every polka of up to nine steps and 5,000 longer ones, and every player's swing charts, trails, owners' names and ending in 1,000 games, with names such as `yours`, `and` and `72`. All agreed.
- 20,000 games against computers, 5,000 in a row on each of four connections. The first seat got every possible set of plates about equally often.
- `--turn-time` from below its least to 292 years, IPv6, a bad address and a port in use.
- Connections that end oddly: a half-close, a play with no newline, `quit` with a reset or more lines behind it, and a rejoin while the old connection is stuck in a write with a `quit` still unread.
- Keys from an earlier game, and a server paused past a turn's end with 50 plays waiting. All 50 counted.
- 40 clients sending about 250,000 random commands in eight halls, with shared keys and 1-second turns. Nothing panicked.
- 14,935 games cut off at once, of which exactly 1,000 could be rejoined. Memory stayed level through 240,000 deserted halls, and through 100,000 rejoins of one.

### For the owner to decide
Each of these follows from a rule in README.md or NOTES.md, but could hurt a player. The numbers go on from the list above.

8. **Should the last to arrive be the likeliest to win?** Everyone plays last equally often, but the seats aren't equal, and they stay the same from game to game. With every seat playing the computer's way, in 5,000 games of each size, the last seat won 40% of games for three, 41% for four, 35% for five and 30% for six. The worst seat won 25%, 18%, 14% and 11%. Shared wins were split. People may play differently.
9. **Should a play that comes just too late be made in the next round?** ann, with two computers, sent `stamp` just after her first turn ran out. The band had rested for her, round 1 had been danced and the computers had played again, all at once. So her stamp became her play in round 2, on a polka that she hadn't chosen it for, and was danced straight away.
10. **Should a player have a key before their first game?** ann joined a hall, and her connection went silent without closing. On a new one, `join ann` got "somebody in that hall has that name". bo then started the game, so her key went only to the old connection, and her `join` got "a game is on". She has no way into her seat, and the others wait out its turns.
11. **Should a telnet keepalive disconnect a quiet player in a game?** A player who sent only telnet's two-byte no-op (255, 241) was closed with "You've been quiet for too long", within 11 minutes, as being partway through a line. So was one who ended a line with LF CR. One who sent `look` and then nothing stayed.
12. **Should one player be able to disconnect another during a game?** This is like 4. cy sent `rejoin` and hung up about 33,000 times in 5 seconds, over loopback. ann, who was reading 100 KB a second, was closed on her turn with "You fell too far behind." Her key still worked, and a reader at full speed stayed.
