# Score and Parts Together

A TCP server that keeps a musical's changing score, and mirrors it into each player's transposed part.
