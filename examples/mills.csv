mill,attendance,valuation,chance
Alder Creek,90%,40000,50%
Alder Creek,,52000,30%
Alder Creek,,60000,20%
Birch Brothers,2/3,46000,1/2
Birch Brothers,,52000,1/2
Cedar Veneer,0.25,52000,0.6
Cedar Veneer,,75000,0.4
