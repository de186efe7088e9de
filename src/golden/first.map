e0,0 0,0 <-> 1,0 0
s0,0 0,0 <-> 0,1 0
s1,0 1,0 <-> 1,1 2 closed
e2,0 2,0 <-> 3,0 1 3
s2,0 2,0 <-> 2,1 1
e3,0 3,0 <-> 4,0 1
s3,0 3,0 <-> 3,1 1 3
s4,0 4,0 -> 4,1 1
e5,0 5,0 -> 6,0 1
s5,0 5,0 <-> 5,1 1 3
e6,0 6,0 <-> 7,0 1 3
s6,0 6,0 -> 6,1 1
e7,0 7,0 <-> 8,0 2 closed
s7,0 7,0 <-> 7,1 1
s8,0 8,0 -> 8,1 1
e0,1 0,1 <-> 1,1 1
e1,1 1,1 <-> 2,1 1
s1,1 1,1 <-> 1,2 1
e2,1 2,1 <-> 3,1 0
s2,1 2,1 <-> 2,2 1
s3,1 3,1 <-> 3,2 1 3
e4,1 4,1 <-> 5,1 2
s4,1 4,1 <-> 4,2 1
e5,1 5,1 <-> 6,1 2
s5,1 5,1 <-> 5,2 2 closed
e6,1 6,1 <-> 7,1 2 closed
s6,1 6,1 <-> 6,2 2
e7,1 7,1 <-> 8,1 2
s7,1 7,1 <-> 7,2 1 3
s8,1 8,1 <-> 8,2 1
e0,2 0,2 <-> 1,2 0
s0,2 0,2 <-> 0,3 2
s1,2 1,2 <-> 1,3 0
e2,2 2,2 <-> 3,2 1 3
s2,2 2,2 <-> 2,3 1 3
e3,2 3,2 <-> 4,2 2 closed
s3,2 3,2 <-> 3,3 1 3
e4,2 4,2 <-> 5,2 1
s4,2 4,2 <-> 4,3 1
e5,2 5,2 <-> 6,2 1
s6,2 6,2 <-> 6,3 2
s7,2 7,2 <-> 7,3 1 3
s8,2 8,2 <-> 8,3 0
e0,3 0,3 <-> 1,3 2
e1,3 1,3 -> 2,3 1
s1,3 1,3 <-> 1,4 2 closed
e2,3 2,3 <-> 3,3 1
s2,3 2,3 <-> 2,4 0
e3,3 3,3 <-> 4,3 2
s3,3 3,3 <-> 3,4 2
e4,3 4,3 -> 5,3 1
s4,3 4,3 <-> 4,4 0
e5,3 5,3 <-> 6,3 1 3
s5,3 5,3 -> 5,4 1
e6,3 6,3 <-> 7,3 2 closed
s6,3 6,3 <-> 6,4 1 3
e7,3 7,3 <-> 8,3 0
s7,3 7,3 <-> 7,4 2
s8,3 8,3 <-> 8,4 1 3
e0,4 0,4 <-> 1,4 0
s0,4 0,4 <-> 0,5 1 3
e1,4 1,4 <-> 2,4 1
s1,4 1,4 <-> 1,5 0
e2,4 2,4 <-> 3,4 1
s2,4 2,4 <-> 2,5 1 3
e3,4 3,4 <-> 4,4 1 3
s3,4 3,4 -> 3,5 1
e4,4 4,4 <-> 5,4 2
s4,4 4,4 <-> 4,5 2 closed
e6,4 6,4 <-> 7,4 1 3
s6,4 6,4 <-> 6,5 2
e7,4 7,4 <-> 8,4 2
s7,4 7,4 <-> 7,5 1
s8,4 8,4 <-> 8,5 2 closed
s0,5 0,5 <-> 0,6 1 3
s1,5 1,5 <-> 1,6 1 3
e2,5 2,5 <-> 3,5 2 closed
e3,5 3,5 <-> 4,5 2
s3,5 3,5 <-> 3,6 0
e4,5 4,5 <-> 5,5 2
s4,5 4,5 <-> 4,6 0
e5,5 5,5 <-> 6,5 1 3
s5,5 5,5 <-> 5,6 0
e6,5 6,5 <-> 7,5 2
s6,5 6,5 <-> 6,6 2 closed
s7,5 7,5 <-> 7,6 2
s8,5 8,5 <-> 8,6 2
e0,6 0,6 <-> 1,6 2 closed
s0,6 0,6 <-> 0,7 2
e1,6 1,6 <-> 2,6 0
s1,6 1,6 <-> 1,7 1 3
e2,6 2,6 <-> 3,6 1
e3,6 3,6 <-> 4,6 2
e4,6 4,6 <-> 5,6 2 closed
e5,6 5,6 <-> 6,6 2
e6,6 6,6 <-> 7,6 0
s6,6 6,6 <-> 6,7 0
e7,6 7,6 <-> 8,6 1
s7,6 7,6 <-> 7,7 2 closed
s8,6 8,6 <-> 8,7 1 3
e0,7 0,7 <-> 1,7 2 closed
s0,7 0,7 <-> 0,8 0
e1,7 1,7 -> 2,7 1
s1,7 1,7 <-> 1,8 2 closed
e2,7 2,7 <-> 3,7 0
s2,7 2,7 <-> 2,8 0
e3,7 3,7 <-> 4,7 0
s3,7 3,7 <-> 3,8 1 3
s4,7 4,7 <-> 4,8 1
e5,7 5,7 <-> 6,7 1
s5,7 5,7 <-> 5,8 2 closed
e6,7 6,7 <-> 7,7 1 3
s6,7 6,7 <-> 6,8 0
e7,7 7,7 <-> 8,7 2 closed
s7,7 7,7 <-> 7,8 0
e0,8 0,8 <-> 1,8 1 3
e4,8 4,8 <-> 5,8 2 closed
e5,8 5,8 -> 6,8 1
e6,8 6,8 <-> 7,8 2
e7,8 7,8 <-> 8,8 2 closed
ring 4,4 <-> 4,4 7
twin 0,0 <-> 1,0 1
ferry 8,8 <-> île closed
