10:00:01 [r1] Client -> Shop: POST /orders/17
10:00:01 [r2] Client -> Shop: POST /orders/18
10:00:02 [r1] Client -> Shop: add tea to 17
10:00:02 [r1] Shop -> Client: added tea
10:00:03 [r2] Shop -> Pay: charge 18
10:00:03 [r1] Shop -> Pay: charge 17
10:00:04 [r1] Pay -> Shop: paid 17 by card
10:00:04 [r2] Pay -> Shop: paid 17
