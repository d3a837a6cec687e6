# Setup

## Install on Linux
### Problems

## Install on Mac
### Problems

Back to [the start][handbok].

[handbook]: ../README.md
