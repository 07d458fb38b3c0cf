# A lighting batten, with two moving lights hung out past its last line.
length: 42'-0"
section: 1-1/2 sch40 steel

line Short:        250 lb at 2'-0"
line Short center: 250 lb at 12'-6"
line Center:       250 lb at 22'-0"
line Long center:  250 lb at 31'-3"
line Long:         250 lb at 38'-6"

fixture Ellipsoidal: 18.5 lb at 0'-9"
fixture Ellipsoidal: 18.5 lb at 4'-6"
fixture Moving wash: 62 lb   at 7'-4 1/2"
fixture Ellipsoidal: 18.5 lb at 10'-0"
fixture Fresnel:     14 lb   at 15'-0"
fixture Mirror ball: 45 lb   at 18'-1 3/4"
fixture Fresnel:     14 lb   at 20'-6"
fixture Ellipsoidal: 18.5 lb at 25'-0"
fixture Ellipsoidal: 18.5 lb at 27'-6"
fixture Moving spot: 74 lb   at 39'-9"
fixture Moving spot: 74 lb   at 41'-6"
