size,16mm,20mm,25mm,32mm,40mm,50mm
bend,0.4,0.5,0.6,0.8,1,1.3
valve,0.1,0.15,0.2,0.25,0.3,0.4
2,1.15,0.72,0.24,0.07,0.02,0.01
4,4.15,2.61,0.86,0.26,0.09,0.03
6,8.8,5.53,1.81,0.55,0.18,0.06
9,18.6,11.7,3.84,1.17,0.39,0.13
12,31.8,20,6.54,1.99,0.66,0.22
18,67.3,42.3,13.9,4.21,1.39,0.46
24,115,72.1,23.6,7.17,2.38,0.78
30,,,35.7,10.8,3.59,1.19
45,,,75.6,23,7.61,2.51
60,,,,39.2,13,4.28
90,,,,,27.5,9.07
120,,,,,46.8,15.4
180,,,,,,32.7
