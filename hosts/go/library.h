#include "lib/resend.h"

// The header defines these names as macros for themselves, which cgo can't share between files.
#undef resend_Text
#undef resend_RouteList
#undef resend_ZoneList
