2027-01-08 07:50 departed 301
2027-01-08 08:45 departed 101
2027-01-08 09:10 departed 202
2027-01-08 09:25 departed 102
2027-01-08 09:40 departed 302
2027-01-08 09:55 departed 103
2027-01-08 10:05 departed 303
2027-01-08 10:10 started 201
2027-01-08 10:20 departed 203
2027-01-08 10:25 started 101
2027-01-08 10:25 started 301
2027-01-08 10:35 departed 105
2027-01-08 10:40 departed 304
2027-01-08 10:44 started 202
2027-01-08 10:45 departed 104
2027-01-08 10:48 departed 207
2027-01-08 10:48 departed 208
2027-01-08 10:51 started 102
2027-01-08 10:52 inspected 201
2027-01-08 10:55 started 302
2027-01-08 10:57 departed 108
2027-01-08 10:58 inspected 101
2027-01-08 11:00 departed 204
2027-01-08 11:02 departed 106
2027-01-08 11:03 inspected 301
2027-01-08 11:05 departed 305
2027-01-08 11:05 departed 306
2027-01-08 11:10 departed 205
2027-01-08 11:12 departed 107
2027-01-08 11:16 started 103
2027-01-08 11:17 checked-in 101 Mr Adeyemi
2027-01-08 11:20 started 203
2027-01-08 11:22 departed 206
2027-01-08 11:23 inspected 102
2027-01-08 11:24 started 303
2027-01-08 11:28 inspected 202
2027-01-08 11:31 checked-in 102 Ms Novak
2027-01-08 11:33 inspected 302
2027-01-08 11:36 checked-in 201 Dr Haddad
2027-01-08 11:42 started 104
2027-01-08 11:47 checked-in 202 Mr Silva
2027-01-08 11:50 inspected 103
2027-01-08 11:53 started 304
2027-01-08 11:56 started 204
2027-01-08 11:58 arrived Ms Lindqvist
