Distances are in metres from manhole A.
Defects: 4

defect      from      to  length  nearest     offset
stain      2.000   3.000   1.000  manhole A   +2.000
crack      5.000   7.000   2.000  J1          -3.000
roots     12.000  12.800   0.800  J1          +4.000
collapse  18.000  19.000   1.000  J2          +2.000  not ended, unchecked
collapse  21.000  23.000   2.000  J3         -11.000  not ended, unchecked

survey    from      to  length  cable
1 (A)    0.000   8.000   8.000  8.000
1 (A)    8.000  16.000   8.000  7.200
2 (B)   32.000  40.000   8.000  8.000

Damaged: 6.800 m
Clear: 31.200 m
Unseen: 19.000 to 21.000 (2.000 m)
