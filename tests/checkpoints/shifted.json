{"search":{"current":0,"running_cost":2.5,"best":0,"best_cost":2.5,"start_cost":2.5,"rng":[4139690849619631869,10847135702597523296,16757955489520602583,4925300235081031902],"thermostat":{"settings":{"temperatures":{"calibrated":{"samples":200,"hot_acceptance":0.5,"cold_acceptance":1e-9,"patience":1000}},"schedule":"geometric","cooling_steps":10000,"reheating":{"patience":1000,"heat":0.5,"stretch":2,"escalates":true}},"stage":{"annealing":[{"hot":0.0014426950408888046,"cold":0.00004825494243368933},{"schedule":"geometric","range":{"hot":0.0007213475204444023,"cold":0.00004825494243368933},"length":20000,"age":3800,"temperature":0.00043148929184987154,"factor":0.9998647780051879}]},"reheats":1,"escape":{"ceiling":299.90000000000003,"last_stall":{"cost":2,"best_cost":2},"shift":0.5},"stopgap":{"is_in_use":false,"largest_real":2.999}},"steps":15000,"accepted":2384,"last_best_step":0,"start":{"state":0}}}