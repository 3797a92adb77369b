# Route 9 resurfacing
road 10+00 to 50+00 in ft
break creek: 12+00 back = 15+00 ahead   # skips 300 ft of stations
break mill:  30+00 back = 28+00 ahead   # 28+00 to 30+00 occur twice

let bridge   = 20+00 to 21+50
let mainline = 10+00 to 50+00 except bridge
let lanes    = mainline width 2 * 12 ft
let flare    = 27+00 to 29+00 after mill width 0 ft to 12 ft
let paved    = lanes + flare
let asphalt  = paved * 2 in * 145 lb/ft3

print "Mainline" mainline
print "Flare" flare as ft2
print "Flare before mill" flare within 27+00 to 30+00 before mill as ft2
print "Paved area" paved
print "Volume" paved * 2 in
print "Asphalt" asphalt
print "Order, with 5% waste" round_up(asphalt * 105%, 5 ton) places 0
