motor,minimum,price,first break,price,second break,price
Flea 5,1000,0.65,3000,0.56,20000,0.49
Flea 6,5000,0.48,10000,0.43,50000,0.38
Flea 10,100,0.89,1000,0.75,5000,0.67
Flea 13,500,0.70,2000,0.58,10000,0.52
Flea 17,100,0.85,1000,0.70,5000,0.60
Flea 21,500,0.81,2000,0.65,10000,0.58
Cricket 4,5000,0.66,10000,0.56,50000,0.48
Cricket 6,500,0.99,2000,0.79,10000,0.72
Cricket 10,1000,0.92,3000,0.79,20000,0.70
Cricket 12,100,1.07,1000,0.89,5000,0.75
Cricket 16,500,0.97,2000,0.82,10000,0.75
Cricket 21,100,1.30,1000,1.15,5000,0.99
Minnow 4,1000,1.01,3000,0.85,20000,0.74
Minnow 7,500,1.02,2000,0.87,10000,0.77
Minnow 9,500,1.08,2000,0.91,10000,0.77
Minnow 13,100,1.32,1000,1.17,5000,1.08
Minnow 16,100,1.45,1000,1.30,5000,1.10
Minnow 21,5000,1.03,10000,0.83,50000,0.74
Firefly 5,1000,1.20,3000,1.03,20000,0.87
Firefly 6,100,1.67,1000,1.45,5000,1.27
Firefly 9,500,1.25,2000,1.01,10000,0.92
Firefly 13,100,1.78,1000,1.49,5000,1.27
Firefly 16,5000,1.18,10000,1.00,50000,0.86
Firefly 22,500,1.67,2000,1.49,10000,1.29
Sparrow 5,500,1.52,2000,1.29,10000,1.12
Sparrow 7,5000,1.15,10000,0.99,50000,0.86
Sparrow 11,100,1.79,1000,1.47,5000,1.32
Sparrow 13,1000,1.33,3000,1.08,20000,0.95
Sparrow 18,100,1.94,1000,1.59,5000,1.33
Sparrow 22,500,1.82,2000,1.55,10000,1.38
Gecko 5,500,2.00,2000,1.67,10000,1.45
Gecko 6,1000,1.58,3000,1.30,20000,1.13
Gecko 11,100,2.50,1000,2.22,5000,1.92
Gecko 13,100,2.35,1000,1.89,5000,1.71
Gecko 18,5000,1.68,10000,1.36,50000,1.16
Gecko 23,500,2.05,2000,1.69,10000,1.49
Magpie 5,5000,1.77,10000,1.42,50000,1.30
Magpie 7,500,2.48,2000,2.00,10000,1.76
Magpie 11,100,2.84,1000,2.50,5000,2.28
Magpie 14,1000,2.13,3000,1.87,20000,1.57
Magpie 17,500,2.56,2000,2.20,10000,1.87
Magpie 22,100,3.32,1000,2.95,5000,2.48
Hare 4,1000,2.58,3000,2.32,20000,2.12
Hare 6,5000,2.27,10000,2.03,50000,1.80
Hare 10,100,3.45,1000,2.95,5000,2.57
Hare 13,500,3.67,2000,3.24,10000,2.93
Hare 17,500,3.75,2000,3.18,10000,2.72
Hare 22,100,3.86,1000,3.11,5000,2.85
Carp 4,100,4.10,1000,3.36,5000,2.87
Carp 6,500,3.96,2000,3.53,10000,3.23
Carp 11,100,4.29,1000,3.48,5000,3.13
Carp 15,1000,3.53,3000,2.97,20000,2.54
Carp 18,500,3.74,2000,3.13,10000,2.79
Carp 23,5000,3.32,10000,2.84,50000,2.51
Ox 5,500,5.40,2000,4.33,10000,3.72
Ox 7,5000,4.02,10000,3.62,50000,3.22
Ox 11,1000,4.89,3000,4.37,20000,3.81
Ox 15,500,5.70,2000,4.86,10000,4.32
Ox 19,100,7.19,1000,6.29,5000,5.30
Ox 23,100,6.57,1000,5.47,5000,4.77
