// An add-on board, for apply, after overlay.tree.
/soc/uart@a000
  reset-gpios = &/soc/gpio@9000 2 0

/soc/uart@a000/modem
  vcc-supply = &/regulator

/regulator
  microvolts = 3300000
