# Route 9 overlay
road 10+00 to 50+00 in ft
break creek: 12+00 back = 15+00 ahead
break mill:  30+00 back = 28+00 ahead

material surface: 145 lb/ft3
material binder:  110 lb/yd2/in

let lanes = 10+00 to 50+00 except 20+00 to 21+50 width 24 ft
let wedge = 10+00 to 19+00 width 0 ft to 12 ft depth 0 in to 4 in of binder
let job   = (lanes depth 3 in of binder) + (lanes depth 2 in of surface) + wedge

print "Job" job
print "Wedge" wedge as ft3
print "Daily" job every 1500 ft
print "Surface order" round_up(weight(job of surface) * 105%, 5 ton) places 0
