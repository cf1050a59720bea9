position,variant,spelling
1,0,a
1,1,â
2,0,b
3,0,c
4,0,ch
5,0,d
6,0,dd
7,0,e
7,1,ê
8,0,f
9,0,ff
10,0,g
11,0,h
12,0,i
12,1,î
13,0,j
14,0,l
15,0,m
16,0,n
17,0,ng
18,0,o
18,1,ô
19,0,p
20,0,ph
21,0,r
22,0,rh
23,0,s
24,0,t
25,0,th
26,0,u
26,1,û
27,0,w
27,1,ŵ
28,0,y
28,1,ŷ
