model,quantity
CONCA-60,3
VASO-50,2
VASO-40,5
VASO-30,6
VASO-20,9
CIOTOLA-35,2
CILINDRO-30,3
