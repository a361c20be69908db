slot,feeder,part,alternates
1,F-100,R10K,R10K-B
3,F-300,L1U,
