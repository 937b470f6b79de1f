Packing sheet
20 cartons in 2 layers, 650 mm high with pallet, 195 kg with pallet
Pallet 1200 × 1000 × 150 mm, 25 kg
Carton 400 × 300 × 250 mm, 8.5 kg
Tied into one stack
Layer 1 goes on the pallet, front at the bottom. Dots show the layer below.
A place is the back left corner of a carton, and a size is left to right first.

Layer 1: 10 cartons
┌───────────────────┬───────────────────┬───────────────────┐
│                   │                   │                   │
│                   │                   │                   │
│                   │                   │                   │
│      1 held       │      2 held       │      3 held       │
│                   │                   │                   │
│                   │                   │                   │
│                   │                   │                   │
├───────────────────┼───────────────────┼───────────────────┤
│                   │                   │                   │
│                   │                   │                   │
│      4 held       │      5 held       │      6 held       │
│                   │                   │                   │
│                   │                   │                   │
│                   │                   │                   │
├──────────────┬────┴─────────┬─────────┴────┬──────────────┤
│              │              │              │              │
│              │              │              │              │
│              │              │              │              │
│              │              │              │              │
│    7 held    │    8 held    │    9 held    │   10 held    │
│              │              │              │              │
│              │              │              │              │
│              │              │              │              │
│              │              │              │              │
└──────────────┴──────────────┴──────────────┴──────────────┘
Places are in mm from the left and the back:
1 held at 0, 0, 400 × 300
2 held at 400, 0, 400 × 300
3 held at 800, 0, 400 × 300
4 held at 0, 300, 400 × 300
5 held at 400, 300, 400 × 300
6 held at 800, 300, 400 × 300
7 held at 0, 600, 300 × 400
8 held at 300, 600, 300 × 400
9 held at 600, 600, 300 × 400
10 held at 900, 600, 300 × 400

Layer 2: 10 cartons
┌──────────────┬──────────────┬──────────────┬──────────────┐
│              │    ┊         │         ┊    │              │
│              │    ┊         │         ┊    │              │
│              │    ┊         │         ┊    │              │
│              │    ┊         │         ┊    │              │
│    7 tie     │    8 tie     │    9 tie┊    │    10 tie    │
│              │    ┊         │         ┊    │              │
│              │    ┊         │         ┊    │              │
│┈┈┈┈┈┈┈┈┈┈┈┈┈┈│┈┈┈┈·┈┈┈┈┈┈┈┈┈│┈┈┈┈┈┈┈┈┈·┈┈┈┈│┈┈┈┈┈┈┈┈┈┈┈┈┈┈│
│              │    ┊         │         ┊    │              │
├──────────────┴────┬─────────┴─────────┬────┴──────────────┤
│                   │                   │                   │
│                   │                   │                   │
│                   │                   │                   │
│       4 tie       │       5 tie       │       6 tie       │
│┈┈┈┈┈┈┈┈┈┈┈┈┈┈·┈┈┈┈│┈┈┈┈┈┈┈┈┈·┈┈┈┈┈┈┈┈┈│┈┈┈┈·┈┈┈┈┈┈┈┈┈┈┈┈┈┈│
│              ┊    │         ┊         │    ┊              │
│              ┊    │         ┊         │    ┊              │
├───────────────────┼───────────────────┼───────────────────┤
│              ┊    │         ┊         │    ┊              │
│              ┊    │         ┊         │    ┊              │
│       1 tie  ┊    │       2 tie       │    ┊  3 tie       │
│              ┊    │         ┊         │    ┊              │
│              ┊    │         ┊         │    ┊              │
│              ┊    │         ┊         │    ┊              │
└───────────────────┴───────────────────┴───────────────────┘
Places are in mm from the left and the back:
1 tie at 0, 700, 400 × 300
2 tie at 400, 700, 400 × 300
3 tie at 800, 700, 400 × 300
4 tie at 0, 400, 400 × 300
5 tie at 400, 400, 400 × 300
6 tie at 800, 400, 400 × 300
7 tie at 0, 0, 300 × 400
8 tie at 300, 0, 300 × 400
9 tie at 600, 0, 300 × 400
10 tie at 900, 0, 300 × 400
