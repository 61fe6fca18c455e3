#include "native/variants_rt.c"
#include "native/variants_try.c"
