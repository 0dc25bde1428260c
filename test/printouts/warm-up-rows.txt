$ crowd --trials 2 --slots 1500 --radios 10 --loads 0.05,0.15 --retry 4 --warm-up 500 --csv --seed 5
load,seed,method,arrived,delivered,backlog,mean_wait,radios_off
0.05,5,fixed,54,54,0,4.074,3.744
0.05,5,tree,54,54,0,1.204,
0.05,5,bayesian,54,54,0,1.722,0.085
0.05,6,fixed,37,37,0,2.838,3.860
0.05,6,tree,37,37,0,0.919,
0.05,6,bayesian,37,37,0,2.189,0.064
0.15,5,fixed,146,146,0,5.452,3.183
0.15,5,tree,146,146,0,1.767,
0.15,5,bayesian,146,146,0,1.863,0.199
0.15,6,fixed,146,146,0,2.863,3.466
0.15,6,tree,146,146,0,0.397,
0.15,6,bayesian,146,146,0,0.342,0.160
