{"search":{"current":5,"running_cost":2,"best":5,"best_cost":2,"start_cost":2.001,"rng":[15194412402701128784,15947972459715149823,1100735058992954624,5470306390523870918],"thermostat":{"settings":{"temperatures":{"calibrated":{"samples":200,"hot_acceptance":0.5,"cold_acceptance":1e-9,"patience":1000}},"schedule":"geometric","cooling_steps":10000,"reheating":{"patience":1000,"heat":0.5,"stretch":2,"escalates":true}},"stage":{"annealing":[{"hot":0.0014426950408888046,"cold":0.00004825494243368933},{"schedule":"geometric","range":{"hot":0.0007213475204444023,"cold":0.00004825494243368933},"length":20000,"age":8800,"temperature":0.00021944178994160924,"factor":0.9998647780051879}]},"reheats":1,"escape":{"ceiling":300,"last_stall":{"cost":2.001,"best_cost":2.001}},"stopgap":{"is_in_use":false,"largest_real":3}},"steps":20000,"accepted":2559,"last_best_step":15001,"start":{"state":0}}}