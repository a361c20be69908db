slot,feeder,part,alternates
1,F-100,R10K,R10K-B;R10K-C
2,F-200,C100N,
