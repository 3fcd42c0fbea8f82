# A small dairy farm. The shed's energizer feeds the flats, and a solar one feeds the runoff.
target 3000
cow ohms=500 footing=50/250

energizer main  shed  shed-earth  curve=open:9500,500:8200,100:5200,50:3300
stake shed-earth ohms=45/160
stake shed-earth ohms=45/160

run lead-out    shed      yards     metres=300   ohms-per-km=35
run home-ring   yards     yards     metres=900   ohms-per-km=35   weeds=0.2/0.05
run race        yards     crossing  metres=1400  ohms-per-km=35   weeds=0.3/0.05
run pines       crossing  woolshed  metres=700   ohms-per-km=35   weeds=0.4/0.1
run creek       crossing  ford      metres=1100  ohms-per-km=35   weeds=6/1
run old-line    ford      totara    metres=1600  ohms-per-km=140  weeds=0.8/0.2
run terrace     woolshed  cutting   metres=800   ohms-per-km=35   weeds=0.2/0.05
switch flood-gate  ford  swamp-gate  open
run swamp       swamp-gate  willows  metres=600  ohms-per-km=35   weeds=4/2
run willow-row  willows     drain    metres=400  ohms-per-km=35   weeds=1/0.3

paddock home     home-ring
paddock pines    race pines
paddock creek    race creek
paddock terrace  terrace  footing=80/600  # stony
paddock far      old-line
paddock swamp    swamp willow-row  footing=20/100

energizer solar  hut  hut-earth  curve=open:8500,500:6000,100:2100
stake hut-earth ohms=30/90
run boundary  hut  trig  metres=1200  ohms-per-km=35  weeds=0.3/0.1
paddock runoff  boundary

repair spray-creek     cost=180   clear creek
repair spray-swamp     cost=140   clear swamp willow-row
repair reset-gate      cost=25    close flood-gate
repair shed-stakes     cost=150   stake shed-earth ohms=15/50
repair renew-old-line  cost=640   rewire old-line ohms-per-km=35
repair heavy-lead-out  cost=1100  run shed crossing metres=1600 ohms-per-km=11
repair big-energizer   cost=1900  replace main curve=open:9800,500:9000,100:7000,50:5200
