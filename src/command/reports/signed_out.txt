Signup funnel as of 2025-03-04 09:15 UTC, with a time limit of 7d
3 people started: 2 completed (67%), 0 dropped out, 1 still going

Step          People  Of all  Of prior  Dropped  Still going
1. visited         3    100%         -        0            1
2. signed_up       2     67%       67%        -            -

Time taken            Median  90% within
visited to signed_up     10m         15m

Signup week  Step 1  Step 2  Completed  Dropped  Still going
2025-03-03        2       2       100%        0            0
no signup         1       0         0%        0            1

Source  Step 1  Step 2  Completed  Dropped  Still going
0            1       1       100%        0            0
ads          1       1       100%        0            0
blog         1       0         0%        0            1

Signup week  Source  Step 1  Step 2  Completed  Dropped  Still going
2025-03-03   0            1       1       100%        0            0
2025-03-03   ads          1       1       100%        0            0
no signup    blog         1       0         0%        0            1
