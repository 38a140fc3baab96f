/ {
	#address-cells = <1>;
	#size-cells = <1>;

	soc {
		#address-cells = <1>;
		#size-cells = <1>;
		ranges = <0 0x40000000 0x10000>;

		relay: relay@1000 { reg = <0x1000 0x100>; status = "disabled"; };
		buzzer: buzzer@2000 { reg = <0x2000 0x100>; };
	};
};
