pipe 20             # The pipe runs 20 m, from manhole A to manhole B.
wheel 10            # One step of the measuring wheel is 10 mm of cable.
joint J1 10         # A joint in the pipe is known to be 10 m from A.

survey A            # The camera goes in at A.
pulses 0 1320*100   # Each 1320 is four steps forward, so this is 4 m.
start crack
pulses 1320*25      # The camera goes 1 m along the crack,
pulses 2310*25      # backs up 1 m for a second look,
pulses 1320*25      # and goes forward again.
end crack
pulses 1320*125     # After 5 m more, it comes to the joint.
at J1
pulses 1320*50      # It's stuck 2 m after that.
