$ crowd --trials 2 --slots 300 --loads 0.2,0.2 --seed 5 --seed 6 --csv
load,seed,method,arrived,delivered,backlog,mean_wait,radios_off
0.2,6,fixed,104,76,28,78.817,15.340
0.2,6,tree,104,98,6,53.481,
0.2,6,bayesian,104,80,24,70.202,4.543
0.2,7,fixed,122,45,77,115.352,30.580
0.2,7,tree,122,80,42,82.295,
0.2,7,bayesian,122,79,43,90.344,9.013
0.2,6,fixed,104,76,28,78.817,15.340
0.2,6,tree,104,98,6,53.481,
0.2,6,bayesian,104,80,24,70.202,4.543
0.2,7,fixed,122,45,77,115.352,30.580
0.2,7,tree,122,80,42,82.295,
0.2,7,bayesian,122,79,43,90.344,9.013
