/include/ "mini.dtsi"

&relay { status = "okay"; };
/delete-node/ &buzzer;
