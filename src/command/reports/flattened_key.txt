Signup funnel as of 2025-03-03 12:00 UTC, with a time limit of 7d
3 people started: 1 completed (33%), 0 dropped out, 2 still going

Step                People  Of all  Of prior  Dropped  Still going
1. signed_up             3    100%         -        0            2
2. created_project       1     33%       33%        -            -

Time taken                    Median  90% within
signed_up to created_project      3h          3h

Signup week  Step 1  Step 2  Completed  Dropped  Still going
2025-03-03        3       1        33%        0            2

Source  Step 1  Step 2  Completed  Dropped  Still going
ads          2       1        50%        0            1
blog         1       0         0%        0            1
