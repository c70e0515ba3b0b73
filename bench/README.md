# Measured times
To measure them again, run `stet build bench/main.stet -o tmp/bench`, and then `tmp/bench`.

## Building, changes and questions
bench/main.stet makes a mix of calls on trees of a million nodes: 30% changes, 40% `nearest`, 10%
`farthest` and 20% counts. Most of a call's time is spent waiting for memory. On four cores, with
the caller's 24 MB of links included, it measured:

| Tree | Building | A call, 1 in 1,000 marked | A call, 1 in 4 marked | Peak memory |
|-|-|-|-|-|
| Roads | 130 ms | 0.45 µs | 0.55 µs | 130 MB |
| Bushy | 105 ms | 0.35 µs | 0.5 µs | 110 MB |
| Path | 110 ms | 0.35 µs | 0.5 µs | 130 MB |
| Hubs | 55 ms | 0.25 µs | 0.25 µs | 85 MB |

## Lists
bench/main.stet measured these mean times from random nodes, on trees of a million nodes that were
all marked. The star's links are all equal. The bound is the greatest length of a link.

| Tree | Five nearest | Five farthest | All within the bound | Five nearest, keeping 1 in 100 | All million, nearest first |
|-|-|-|-|-|-|
| Roads | 2 µs | 8 µs | 3 µs for 4 entries | 35 µs | 130 ms |
| Bushy | 2.5 µs | 25 µs | 3.5 µs for 7 | 110 µs | 530 ms |
| Path | 2.5 µs | 20 µs | 3 µs for 4 | 30 µs | 50 ms |
| Hubs | 8 µs | 7 µs | 80 ms for 140,000 | 740 µs | 570 ms |
| Star | 6 µs | 8 µs | 3 µs for 2 | 960 µs | 630 ms |

## Rounds
bench/main.stet measured these mean times for random stops, on the same trees. Every node was marked
for the counts, and 1 in 1,000 for the nearest. A short reach is the greatest length of a link, and
a long one is a quarter of the way across the tree.

| Tree | Nearest, 10 stops | Short reach, 10 stops | Long reach, 10 stops | Short reach, 1,000 stops |
|-|-|-|-|-|
| Roads | 3 µs | 20 µs | 50 µs | 1.7 ms |
| Bushy | 3 µs | 25 µs | 80 µs | 1.7 ms |
| Path | 3 µs | 25 µs | 5 µs | 1.7 ms |
| Hubs | 1.5 µs | 20 µs | 25 µs | 0.6 ms |
| Star | 1 µs | 10 µs | 7 µs | 0.9 ms |
