Signup funnel as of 2025-03-03 12:00 UTC, with a time limit of 1d
2 people started: 1 completed (50%), 0 dropped out, 1 still going

Step  People  Of all  Of prior  Dropped  Still going
1. a       2    100%         -        0            1
2. b       1     50%       50%        -            -

Time taken  Median  90% within
a to b         20m         20m

Signup week  Step 1  Step 2  Completed  Dropped  Still going
2025-03-03        1       1       100%        0            0
no signup         1       0         0%        0            1

Source  Step 1  Step 2  Completed  Dropped  Still going
mail         2       1        50%        0            1

Not counted
  1 person who never did step 1
  2 rows with no ID, or from a shared device with no clear owner
