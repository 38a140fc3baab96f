// A wall switch with one relay, or two with -D GANGS=2. That one has a mistake.
#include "board.dtsi"
#include "relays.h"

&{/soc} {
	RELAY(0, 1100)
#if GANGS == 2
	RELAY(1, 2000)
#endif
};
