# locks

Works out which locks each routine needs, from what it reads and writes.

## The description
One statement goes on each line. Indentation is free, commas count as spaces, and `#` begins a
comment. Names are made of ASCII letters, digits and `_`, and case matters.

| Line | Meaning |
|-|-|
| `routine NAME` | Begins a routine, which is one critical section |
| `reads VARIABLE...` | What it reads |
| `writes VARIABLE...` | What it writes, and may also read |
| `takes TIME` | How long a call takes, such as `20us` or `1.5ms`. It's `50us` if you don't say |
| `thread NAME...` | Begins a thread, or several that each make the same calls |
| `calls ROUTINE every TIME` | A routine that the thread calls, and how often |
