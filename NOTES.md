# Notes

## Open questions
SPEC.md is a short brief. These readings of it are the ones that the owner might want changed.
- Whose is "its grip"? It's taken to be the plate's, since shelves with the same interval and stiffness have to respond identically.
- Players may move a plate, yet a plate "moves only when its shelf's swing exceeds its grip". So a plate that a player moves changes shelf and keeps its distance from the edge. Only the dance brings it closer.
- Does a secret outlive its plate? Here a plate's owner is named when it breaks, since the scores would give that away, and all owners are named at the end.
- Does the polka grow without end? Here the band keeps only the last six steps from one round to the next, so that every new step still matters.

## Rules that must always hold
1. Shelves with the same interval and stiffness respond identically to the same dance.
2. My plate creeps only when its shelf's swing exceeds its grip, and falls only on passing the edge.
3. Every plate is always on one shelf or counted as broken, and a broken plate stays broken.
4. Nobody learns which standing plates are mine until the game is over.
5. Nobody plays out of turn, and a refused play changes nothing.
6. After each dance, I score a point for each of my plates that's still standing, and for nothing else.
7. A neighbor who goes quiet or drops out can't hold up the game.
