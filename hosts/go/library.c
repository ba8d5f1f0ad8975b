// cgo compiles only the C files in this folder, so this one pulls in the generated ones.
#include "lib/warmup_rt.c"
#include "lib/warmup_try.c"
