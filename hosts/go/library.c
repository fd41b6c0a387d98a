#include "lib/relief_rt.c"
#include "lib/relief_try.c"
