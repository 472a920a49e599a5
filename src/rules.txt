Shake down everyone's china except your own.

PLATES  You secretly own a saucer, a dish and a platter, somewhere on the six
        shelves. A plate's owner is named only when it breaks, or at the end.
TURNS   Once a round, add a stamp (X), a hop (o) or a rest (.) to the end of
        the polka. Twice a game, you may instead move anyone's plate to a shelf
        with room. It stays just as far from the edge.
DANCE   After each round, the polka is danced over and over for 24 beats. Then
        the shelves settle, and the band remembers only the last six steps.
SWING   A shelf swings from 0 to 9. A beat is on time if the shelf is still, or
        is a whole number of its intervals after the beat that set it going.
        On time, a stamp adds 6, a hop 3 and a rest 0, less the stiffness.
        Off time, a stamp takes away 2, and a hop or a rest does nothing.
GRIP    A saucer's grip is 4, a dish's 5 and a platter's 6. On each beat when
        the swing exceeds its grip, a plate creeps one notch. The edge is 24
        notches from the wall, and a plate that passes it breaks.
SCORE   After each dance, you get a point for each plate of yours that stands.
        Most points wins. In a tie, the notches that your standing plates have
        left are added up, and the highest total wins. Until the end, another
        player's total is shown as ? if it would hint at which plates they own.

To get the feel of it, compare "try stamp rest" with "try stamp rest rest".
