#include "lib/lashbrow_rt.c"
#include "lib/lashbrow_try.c"
