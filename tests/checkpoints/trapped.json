{"search":{"current":0,"running_cost":2,"best":0,"best_cost":2,"start_cost":2,"rng":[14539721183348182153,7712923292718227570,10479287563960965715,6296385637939692069],"thermostat":{"settings":{"temperatures":{"calibrated":{"samples":200,"hot_acceptance":0.5,"cold_acceptance":1e-9,"patience":1000}},"schedule":"geometric","cooling_steps":10000,"reheating":{"patience":1000,"heat":0.5,"stretch":2}},"stage":{"annealing":[{"hot":0.0014426950408888046,"cold":0.00004825494243368933},{"schedule":"geometric","range":{"hot":0.0007213475204444023,"cold":0.00004825494243368933},"length":20000,"age":8800,"temperature":0.00021944178994160924,"factor":0.9998647780051879}]},"reheats":1},"steps":20000,"accepted":2744,"last_best_step":0}}
