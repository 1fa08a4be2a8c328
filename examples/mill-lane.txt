Distances are in metres from manhole A.
Defects that differ: 3 of 4

defect    logger     from      to  length
crack     old (A)   5.000  11.000   6.000
crack     new       5.000   7.000   2.000
roots     old (A)  11.600  12.320   0.720
roots     new      12.000  12.800   0.800
collapse  old (A)   2.000   3.000   1.000  not ended
collapse  old (B)  21.000  23.000   2.000  not ended
collapse  new      18.000  19.000   1.000  not ended
collapse  new      21.000  23.000   2.000  not ended

Unseen: 19.000 to 21.000 (2.000 m)
