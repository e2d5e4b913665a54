#include "lib/resend_rt.c"
#include "lib/resend_try.c"
