# Copied from the kitchen doorframe, with a few slips of the pen.
Mum, 1981-07-19, born
Maya, 2010-03-14, born
Theo, 2012-09-02, born
Juno, 2017-05-26, born

Mum, 2016-12-25, 163.5
Mum, 2026-09-02, 163.5

Maya, 2011-03-14, 74
Maya, 2012-04-02, 86
Maya, 2013-03-14, 93.5
Maya, 2014-08-30, 104
Maya, 2015-03-14, 107.5
Maya, 2016-12-25, 118.5
Maya, 2017-09-04, 132
Maya, 2018-03-14, 125.5
Maya, 2019-06-21, 132.5
Maya, 2020-04-11, 137.5
Maya, 2021-03-14, 144
Maya, 2022-07-02, 153
Maya, 2023-12-25, 158.5
Maya, 2026-09-02, 160.5

Theo, 2011-09-02, 77
Theo, 2014-08-30, 89
Theo, 2015-09-02, 98
Theo, 2016-12-25, 108
Theo, 2017-09-04, 113
Theo, 2019-06-21, 49.5
Theo, 2020-04-11, 4 ft 3 in
Theo, 2021-09-02, 138
Theo, 2022-07-02, 143
Theo, 2023-12-25, 152
Theo, 2024-09-02, 158
Theo, 2025-12-25, 169
Theo, 2026-09-02, 174.5

Juno, 26 May 2018, 73
Juno, 21 Jun 2019, 86.5
Juno, 11 Apr 2020, 93.5
Juno, 26 May 2021, 102
Juno, 2 Jul 2022, 109.5
Juno, 9 Jul 2022, 109
Juno, 25 Dec 2023, 119
Juno, 2 Sep 2024, smudged
Juno, 2 Sep 2026, 135
