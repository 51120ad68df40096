{"search":{"current":4,"running_cost":0,"best":4,"best_cost":0,"start_cost":5,"rng":[6717142085264083271,16608621527636486683,10714311319501287187,1914199221299075221],"thermostat":{"settings":{"temperatures":{"calibrated":{"samples":5,"hot_acceptance":0.5,"cold_acceptance":1e-9}},"schedule":"geometric","cooling_steps":20,"reheating":{"patience":5,"heat":0.5,"stretch":2}},"stage":{"annealing":[{"hot":4.039546114489098,"cold":0.0965098848673893},{"schedule":"geometric","range":{"hot":4.039546114489098,"cold":0.0965098848673893},"length":20,"age":7,"temperature":1.093241979429725,"factor":0.829682560156906}]},"reheats":0},"steps":12,"accepted":4,"last_best_step":2}}
