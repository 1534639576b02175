// A small board.
/
  model = "Example board"

/soc/interrupt-controller@8000
  interrupt-controller
  phandle = 1

/soc/gpio@9000
  interrupt-parent = &1
  phandle = 7
