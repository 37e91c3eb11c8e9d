{"register":{"members":{"A":{"position":0.050000000000,"category":"shops","is_open":true,"history":[{"survey":"sales","category":"shops","first_round":1,"last_round":1}],"category_last_round":"shops"},"B":{"position":0.150000000000,"category":"shops","is_open":true,"history":[{"survey":"sales","category":"shops","first_round":1,"last_round":2}],"category_last_round":"shops"},"C":{"position":0.250000000000,"category":"shops","is_open":true,"history":[{"survey":"sales","category":"shops","first_round":1,"last_round":3}],"category_last_round":"shops"},"D":{"position":0.350000000000,"category":"shops","is_open":true,"history":[{"survey":"sales","category":"shops","first_round":1,"last_round":4}],"category_last_round":"shops"},"E":{"position":0.450000000000,"category":"shops","is_open":true,"history":[{"survey":"sales","category":"shops","first_round":2,"last_round":5}],"category_last_round":"shops"},"F":{"position":0.550000000000,"category":"shops","is_open":true,"history":[{"survey":"sales","category":"shops","first_round":3,"last_round":5}],"category_last_round":"shops"},"G":{"position":0.650000000000,"category":"shops","is_open":true,"history":[{"survey":"sales","category":"shops","first_round":4,"last_round":5}],"category_last_round":"shops"},"H":{"position":0.750000000000,"category":"shops","is_open":true,"history":[{"survey":"sales","category":"shops","first_round":5,"last_round":5}],"category_last_round":"shops"},"I":{"position":0.850000000000,"category":"shops","is_open":true,"history":[],"category_last_round":"shops"},"J":{"position":0.950000000000,"category":"shops","is_open":true,"history":[],"category_last_round":"shops"}}},"surveys":{"sales":{"design":{"per_category":{"rate":0.400000000000},"exceptions":{},"rotation":{"replace":0.250000000000}},"has_been_drawn":true,"category_starts":{"shops":0.400000000000},"start":0.000000000000}},"requests":[],"rounds_drawn":5}
