Signup funnel as of 2025-03-03 14:00 UTC, with a time limit of 7d
2 people started: 1 completed (50%), 0 dropped out, 1 still going

Step                People  Of all  Of prior  Dropped  Still going
1. visited               2    100%         -        0            0
2. signed_up             2    100%      100%        0            1
3. created_project       1     50%       50%        -            -

Time taken                    Median  90% within
visited to signed_up             20m         30m
signed_up to created_project     30m         30m
Start to finish                   1h          1h

Signup week  Step 1  Step 2  Step 3  Completed  Dropped  Still going
2025-03-03        2       2       1        50%        0            1

Source  Step 1  Step 2  Step 3  Completed  Dropped  Still going
ads          1       1       0         0%        0            1
blog         1       1       1       100%        0            0

Not counted
  2 people who never did step 1
  2 rows with no ID, or from a shared device with no clear owner
