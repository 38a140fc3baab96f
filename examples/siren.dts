// This names the radio but leaves it disabled, so --omit-disabled refuses its tree.
/include/ "board.dtsi"

/ { aliases { radio0 = &radio; }; };
