Signup funnel as of 2025-03-13 10:00 UTC, with a time limit of 7d
5 people started: 1 completed (20%), 3 dropped out, 1 still going

Step                People  Of all  Of prior  Dropped  Still going
1. signed_up             5    100%         -        3            1
2. created_project       1     20%       20%        -            -

Time taken                    Median  90% within
signed_up to created_project     30m         30m

Instead of created_project, after signed_up  People  Of 3 dropped
page_viewed                                       3          100%
import_failed                                     2           67%
read_docs                                         1           33%

Signup week  Step 1  Step 2  Completed  Dropped  Still going
2025-03-03        3       0         0%        3            0
2025-03-10        2       1        50%        0            1

Source     Step 1  Step 2  Completed  Dropped  Still going
(unknown)       5       1        20%        3            1
