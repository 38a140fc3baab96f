// A mistake: this deletes the GPIO controller, which the radio still refers to.
/include/ "board.dtsi"

/delete-node/ &gpio;
