Packing sheet
20 cartons in 2 layers, 650 mm high with pallet, 195 kg with pallet
Pallet 1200 × 1000 × 150 mm, 25 kg
Carton 400 × 300 × 250 mm, 8.5 kg
Tied into one stack
Layer 1 goes on the pallet, front at the bottom. Dots show the layer below.

Layer 1: 10 cartons
┌───────────────────┬───────────────────┬───────────────────┐
│                   │                   │                   │
│                   │                   │                   │
│                   │                   │                   │
│      1 held       │      2 held       │      3 held       │
│                   │                   │                   │
│                   │                   │                   │
│                   │                   │                   │
├───────────────────┼───────────────────┼───────────────────┤
│                   │                   │                   │
│                   │                   │                   │
│      4 held       │      5 held       │      6 held       │
│                   │                   │                   │
│                   │                   │                   │
│                   │                   │                   │
├──────────────┬────┴─────────┬─────────┴────┬──────────────┤
│              │              │              │              │
│              │              │              │              │
│              │              │              │              │
│              │              │              │              │
│    7 held    │    8 held    │    9 held    │   10 held    │
│              │              │              │              │
│              │              │              │              │
│              │              │              │              │
│              │              │              │              │
└──────────────┴──────────────┴──────────────┴──────────────┘

Layer 2: 10 cartons
┌──────────────┬──────────────┬──────────────┬──────────────┐
│              │    ┊         │         ┊    │              │
│              │    ┊         │         ┊    │              │
│              │    ┊         │         ┊    │              │
│              │    ┊         │         ┊    │              │
│    7 tie     │    8 tie     │    9 tie┊    │    10 tie    │
│              │    ┊         │         ┊    │              │
│              │    ┊         │         ┊    │              │
│┈┈┈┈┈┈┈┈┈┈┈┈┈┈│┈┈┈┈·┈┈┈┈┈┈┈┈┈│┈┈┈┈┈┈┈┈┈·┈┈┈┈│┈┈┈┈┈┈┈┈┈┈┈┈┈┈│
│              │    ┊         │         ┊    │              │
├──────────────┴────┬─────────┴─────────┬────┴──────────────┤
│                   │                   │                   │
│                   │                   │                   │
│                   │                   │                   │
│       4 tie       │       5 tie       │       6 tie       │
│┈┈┈┈┈┈┈┈┈┈┈┈┈┈·┈┈┈┈│┈┈┈┈┈┈┈┈┈·┈┈┈┈┈┈┈┈┈│┈┈┈┈·┈┈┈┈┈┈┈┈┈┈┈┈┈┈│
│              ┊    │         ┊         │    ┊              │
│              ┊    │         ┊         │    ┊              │
├───────────────────┼───────────────────┼───────────────────┤
│              ┊    │         ┊         │    ┊              │
│              ┊    │         ┊         │    ┊              │
│       1 tie  ┊    │       2 tie       │    ┊  3 tie       │
│              ┊    │         ┊         │    ┊              │
│              ┊    │         ┊         │    ┊              │
│              ┊    │         ┊         │    ┊              │
└───────────────────┴───────────────────┴───────────────────┘
