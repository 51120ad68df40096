{"search":{"current":1,"running_cost":2.001,"best":0,"best_cost":2,"start_cost":2,"rng":[17757968799654890547,3864321808519753044,18204565275328495740,11974726520869870434],"thermostat":{"settings":{"temperatures":{"calibrated":{"samples":200,"hot_acceptance":0.5,"cold_acceptance":1e-9,"patience":1000}},"schedule":"geometric","cooling_steps":10000,"reheating":{"patience":1000,"heat":0.5,"stretch":2,"escalates":true}},"stage":{"annealing":[{"hot":0.0014426950408888046,"cold":0.00004825494243368933},{"schedule":"geometric","range":{"hot":0.07213475204444023,"cold":0.00004825494243368933},"length":80000,"age":6800,"temperature":0.03875281992381627,"factor":0.9999086317624742}]},"reheats":3,"escape":{"ceiling":299.90000000000003,"last_stall":{"cost":2,"best_cost":2}},"stopgap":{"is_in_use":false,"largest_real":2.999}},"steps":80000,"accepted":18603,"last_best_step":0}}