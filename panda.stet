// Breeding advice from a panda studbook, for a caller in C.

import ./src/fraction
