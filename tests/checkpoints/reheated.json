{"search":{"current":4,"running_cost":0,"best":4,"best_cost":0,"start_cost":5,"rng":[12845161446624104886,8227374933993712560,16562218608670494101,13891386337936841003],"thermostat":{"settings":{"temperatures":{"calibrated":{"samples":5,"hot_acceptance":0.5,"cold_acceptance":1e-9}},"schedule":"geometric","cooling_steps":20,"reheating":{"patience":5,"heat":0.5,"stretch":2}},"stage":{"annealing":[{"hot":4.039546114489098,"cold":0.0965098848673893},{"schedule":"geometric","range":{"hot":2.019773057244549,"cold":0.0965098848673893},"length":40,"age":15,"temperature":0.6456966500153465,"factor":0.926790835330906}]},"reheats":1},"steps":45,"accepted":6,"last_best_step":2}}
