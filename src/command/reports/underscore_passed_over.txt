Signup funnel as of 2025-03-20 00:00 UTC, with a time limit of 1d
2 people started: 0 completed (0%), 1 dropped out, 1 still going

Step  People  Of all  Of prior  Dropped  Still going
1. a       2    100%         -        1            1
2. b       0      0%        0%        -            -

Time taken  Median  90% within
a to b           -           -

Instead of b, after a            People  Of 1 dropped
(nothing more within the limit)       1          100%
(b, but too late)                     1          100%

Signup week  Step 1  Step 2  Completed  Dropped  Still going
2025-03-03        1       0         0%        1            0
2025-03-17        1       0         0%        0            1

Source     Step 1  Step 2  Completed  Dropped  Still going
(unknown)       1       0         0%        0            1
ads             1       0         0%        1            0

Signup week  Source     Step 1  Step 2  Completed  Dropped  Still going
2025-03-03   ads             1       0         0%        1            0
2025-03-17   (unknown)       1       0         0%        0            1
