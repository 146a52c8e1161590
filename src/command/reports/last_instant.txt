Signup funnel as of 2025-03-06 09:00 UTC, with a time limit of 1d
5 people started: 1 completed (20%), 2 dropped out, 2 still going

Step  People  Of all  Of prior  Dropped  Still going
1. a       5    100%         -        1            1
2. b       3     60%       60%        1            1
3. c       1     20%       33%        -            -

Time taken       Median  90% within
a to b               2h         12h
b to c              12h         12h
Start to finish      1d          1d

Instead of b, after a            People  Of 1 dropped
(nothing more within the limit)       1          100%

Instead of c, after b  People  Of 1 dropped
help                        1          100%
(c, but too late)           1          100%

Signup week  Step 1  Step 2  Step 3  Completed  Dropped  Still going
2025-03-03        5       3       1        20%        2            2

Source     Step 1  Step 2  Step 3  Completed  Dropped  Still going
(unknown)       5       3       1        20%        2            2
