#include "lib/lashbrow.h"

// Each of these types is also a macro for itself, which makes cgo see two definitions of it.
#undef lashbrow_Text
#undef lashbrow_TextList

// This constant is static, so Go can read it only through a function.
static inline int64_t last_minute(void) { return lashbrow_last_minute; }
