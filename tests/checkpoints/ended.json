{"search":{"current":0,"running_cost":2,"best":0,"best_cost":2,"start_cost":2,"rng":[6782463769496680877,15524473765000832504,8276283643026868639,9560466793901207929],"thermostat":{"settings":{"temperatures":{"given":{"hot":1,"cold":1}},"schedule":"linear","cooling_steps":9223372036854775807,"reheating":null},"stage":{"annealing":[{"hot":1,"cold":1},{"schedule":"linear","range":{"hot":1,"cold":1},"length":9223372036854775807,"age":1,"temperature":1,"factor":1}]},"reheats":0},"steps":1,"accepted":0,"last_best_step":0,"fault":"bad_delta"}}
