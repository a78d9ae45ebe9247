version,published
7.4.7,2026-02-10
7.4.8,2026-04-14
7.4.9,2026-05-26
7.4.10,2026-07-07
7.4.11,2026-08-25
7.4.12,2026-10-06
7.4.13,2026-11-10
8.0.3,2026-02-24
8.0.4,2026-04-28
8.0.5,2026-06-16
8.0.6,2026-07-28
8.0.7,2026-09-15
8.0.8,2026-10-27
8.0.9,2026-12-08
8.1.0,2026-03-10
8.1.1,2026-05-12
8.1.2,2026-06-23
8.1.3,2026-08-18
8.1.4,2026-10-13
8.1.5,2026-12-01
9.0.0,2026-07-21
9.0.1,2026-09-08
9.0.2,2026-11-03
9.0.3,2026-12-15
