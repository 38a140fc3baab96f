// Swaps the dimmer for the radio, and adds a sensor.
/include/ "board.dtsi"

/ { model = "Hearth thermostat"; };

/delete-node/ &dimmer;

&radio { status = "okay"; };

&i2c {
	thermometer@48 { reg = <0x48>; };
};
