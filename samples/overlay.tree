/soc/oscillator
  clock-frequency = 48000000
  phandle = 1

/soc/uart@a000
  compatible = "ns16550a"
  clocks = &1          // the oscillator
  reset-gpios = 7 2 0  // 7 is a handle in the base
  phandle = 0x02
