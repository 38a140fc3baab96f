// A mistake: this enables the radio and keeps the dimmer, though they share addresses.
/include/ "board.dtsi"

&radio { status = "okay"; };
