$ crowd --trials 2 --slots 3000 --loads 0.5,0 --rush 0 --seed -1 --csv
load,seed,method,arrived,delivered,backlog,mean_wait,radios_off
0.5,-1,fixed,1506,215,1291,1188.553,66.487
0.5,-1,tree,1506,1067,439,420.297,
0.5,-1,bayesian,1506,1072,434,431.688,6.458
0.5,0,fixed,1492,223,1269,1180.410,67.043
0.5,0,tree,1492,1028,464,485.372,
0.5,0,bayesian,1492,1133,359,371.397,6.617
0,-1,fixed,0,0,0,,20.000
0,-1,tree,0,0,0,,
0,-1,bayesian,0,0,0,,0.000
0,0,fixed,0,0,0,,20.000
0,0,tree,0,0,0,,
0,0,bayesian,0,0,0,,0.000
