{"register":{"members":{"baker":{"position":0.100000000000,"category":"shops","is_open":true,"history":[{"survey":"sales","category":"shops","first_round":1,"last_round":1}],"category_last_round":"shops"},"cooper":{"position":0.200000000000,"category":"shops","is_open":true,"history":[{"survey":"sales","category":"shops","first_round":1,"last_round":1}],"category_last_round":"shops"},"draper":{"position":0.300000000000,"category":"shops","is_open":true,"history":[{"survey":"wages","category":"shops","first_round":1,"last_round":1}],"category_last_round":"shops"},"florist":{"position":0.500000000000,"category":"shops","is_open":true,"history":[{"survey":"wages","category":"shops","first_round":1,"last_round":1}],"category_last_round":"shops"},"grocer":{"position":0.900000000000,"category":"shops","is_open":true,"history":[],"category_last_round":"shops"}}},"surveys":{"sales":{"design":{"per_category":{"size":2},"exceptions":{},"rotation":{"shift":0.000000000000}},"has_been_drawn":true,"category_starts":{"shops":0.000000000000},"start":0.000000000000},"wages":{"design":{"per_category":{"size":2},"exceptions":{},"rotation":{"shift":0.000000000000}},"has_been_drawn":true,"category_starts":{"shops":0.200000000001},"start":0.000000000000}},"requests":[{"apart":["sales","wages"]}],"rounds_drawn":1}
