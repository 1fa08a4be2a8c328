# 40 m of sewer, blocked in the middle. One turn of the wheel is four steps, so 25 turns is a metre.
pipe 40
wheel 10
joint J1 8
joint J2 16
joint J3 32

survey A
pulses 0 1320*50
start stain                # Nothing has gone wrong yet, so the loggers agree.
pulses 1320*25
end stain
pulses 1320*50
start crack
pulses 1320*25
pulses 2310*50 1320*75     # The camera backs up for a second look.
end crack
pulses 1320*25
at J1
pulses 1320*90             # The cable slips: 7.2 m is counted between joints that are 8 m apart.
start roots
pulses 1320*18
end roots
pulses 1320*72
at J2
reset
pulses 1320*50
start collapse
pulses 1320*25             # The camera can go no further.

survey B
pulses 0 1320*200
at J3
pulses 1320*225
start collapse
pulses 1320*50
