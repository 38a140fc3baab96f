#ifndef RELAYS_H
#define RELAYS_H

#define RELAY_SIZE 0x100
#define RELAY(n, at) \
	relay##n: relay@at { reg = <0x##at RELAY_SIZE>; };

#endif
