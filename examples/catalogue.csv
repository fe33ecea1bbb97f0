model,height_mm,base_mm,top_mm,rim_width_mm,rim_height_mm,wall_mm,weight_g
CONCA-60,450,340,600,40,45,20,19000
VASO-50,430,280,500,30,40,16,12500
VASO-40,350,220,400,25,35,14,7000
VASO-30,260,160,300,20,28,11,3200
VASO-20,180,105,200,14,20,8,1100
CIOTOLA-35,140,180,350,20,20,10,2600
CILINDRO-30,320,280,300,22,25,12,6000
