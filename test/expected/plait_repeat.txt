machine: 2 wheels, 3 bobbins on 1 track
repeat: 6 steps, 30 mm of cord

after 6 steps:
1   3   2
 ╲ ╱    │
  ╱     │
 ╱ ╲    │
3   1   2
│    ╲ ╱
│     ╲
│    ╱ ╲
3   2   1
 ╲ ╱    │
  ╱     │
 ╱ ╲    │
2   3   1
│    ╲ ╱
│     ╲
│    ╱ ╲
2   1   3
 ╲ ╱    │
  ╱     │
 ╱ ╲    │
1   2   3
│    ╲ ╱
│     ╲
│    ╱ ╲
1   3   2
