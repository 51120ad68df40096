{"search":{"current":0,"running_cost":2,"best":3,"best_cost":0,"start_cost":2,"rng":[1957583666449971273,10740731528661642043,8527841602261055685,18028866302940706307],"thermostat":{"settings":{"temperatures":{"calibrated":{"samples":200,"hot_acceptance":0.5,"cold_acceptance":1e-9,"patience":1000}},"schedule":"geometric","cooling_steps":100,"reheating":{"patience":10,"heat":0.5,"stretch":1,"escalates":true}},"stage":{"annealing":[{"hot":0.0014426950408888046,"cold":0.00004825494243368933},{"schedule":"geometric","range":{"hot":500,"cold":0.00004825494243368933},"length":100,"age":30,"temperature":3.929538458603605,"factor":0.8508357272511864}]},"reheats":907,"escape":{"ceiling":500},"stopgap":{"is_in_use":false,"largest_real":5},"refinement":{"best_before":0}},"steps":100000,"accepted":45616,"last_best_step":867}}