{"search":{"current":0,"running_cost":0.3,"best":0,"best_cost":0.3,"start_cost":0.3,"rng":[14614929198289175515,6162211506511716604,13841860045441206941,16041255380431571632],"thermostat":{"settings":{"temperatures":{"calibrated":{"samples":200,"hot_acceptance":0.5,"cold_acceptance":1e-9,"patience":1000}},"schedule":"geometric","cooling_steps":10000,"reheating":{"patience":1000,"heat":0.5,"stretch":2}},"stage":{"annealing":[{"hot":8.008566259537294e-17,"cold":2.6786874070924644e-18},{"schedule":"geometric","range":{"hot":4.004283129768647e-17,"cold":2.6786874070924644e-18},"length":20000,"age":7800,"temperature":1.3945359300088984e-17,"factor":0.9998647780051879}]},"reheats":1},"steps":20000,"accepted":2628,"last_best_step":0}}
