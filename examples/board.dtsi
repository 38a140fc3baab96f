// The control board that every product starts from.
/dts-v1/;

/ {
	model = "Hearth control board";
	#address-cells = <1>;
	#size-cells = <1>;

	memory@20000000 {
		device_type = "memory";
		reg = <0x20000000 (256 * 1024)>;
	};

	soc {
		#address-cells = <1>;
		#size-cells = <1>;
		ranges = <0 0x40000000 0x100000>;

		gpio: gpio@1000 {
			reg = <0x1000 0x100>;
		};

		i2c: i2c@2000 {
			#address-cells = <1>;
			#size-cells = <0>;
			reg = <0x2000 0x100>;
		};

		dimmer: pwm@80000 {
			reg = <0x80000 0x1000>;
		};

		// An address on this bus is a chip select and an offset.
		expansion {
			#address-cells = <2>;
			#size-cells = <1>;
			ranges = <1 0 0x80800 0x4000>;

			radio: radio@1,0 {
				reg = <1 0 0x1000>;
				reset-gpios = <&gpio 7 0>;
				status = "disabled";
			};
		};
	};
};
