Signup funnel as of 2025-03-03 12:00 UTC, with a time limit of 7d
3 people started: 2 completed (67%), 0 dropped out, 1 still going

Step                People  Of all  Of prior  Dropped  Still going
1. signed_up             3    100%         -        0            1
2. created_project       2     67%       67%        -            -

Way to step 2       Step 2  Completed  Dropped  Still going  Median
created_project          1       100%        0            0      1h
improted                 0          -        0            0       -
/new?from=template       1       100%        0            0     20m

Time taken                    Median  90% within
signed_up to created_project     40m          1h

Signup week  Step 1  Step 2  Completed  Dropped  Still going
2025-03-03        3       2        67%        0            1

Source     Step 1  Step 2  Completed  Dropped  Still going
(unknown)       3       2        67%        0            1
