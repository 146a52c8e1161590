Signup funnel as of 2025-03-05 00:00 EST, with a time limit of 1d 12h
3 people started: 1 completed (33%), 1 dropped out, 1 still going

Step  People  Of all  Of prior  Dropped  Still going
1. a       3    100%         -        1            1
2. b       1     33%       33%        -            -

Time taken  Median  90% within
a to b          1h          1h

Instead of b, after a            People  Of 1 dropped
(nothing more within the limit)       1          100%

Signup week  Step 1  Step 2  Completed  Dropped  Still going
2025-02-24        1       1       100%        0            0
2025-03-03        2       0         0%        1            1

Source  Step 1  Step 2  Completed  Dropped  Still going
ads          2       1        50%        0            1
blog         1       0         0%        1            0

Signup week  Source  Step 1  Step 2  Completed  Dropped  Still going
2025-02-24   ads          1       1       100%        0            0
2025-03-03   ads          1       0         0%        0            1
2025-03-03   blog         1       0         0%        1            0

Not counted
  1 row dated after the time of this report
