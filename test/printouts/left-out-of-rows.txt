$ crowd --trials 2 --slots 3000 --load 1 --rush 0 --warm-up 2000 --csv
load,seed,method,arrived,delivered,backlog,mean_wait,radios_off
1,1,fixed,1070,0,1070,504.591,80.000
1,1,tree,1070,0,1070,504.591,
1,1,bayesian,1070,2,1068,504.012,10.202
1,2,fixed,1004,0,1004,492.675,80.000
1,2,tree,1004,0,1004,492.675,
1,2,bayesian,1004,7,997,491.036,8.184
