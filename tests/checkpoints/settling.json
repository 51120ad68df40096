{"search":{"current":4,"running_cost":0,"best":4,"best_cost":0,"start_cost":5,"rng":[15428660049378537615,6342685842124723831,18057991718761198308,8474179116834726246],"thermostat":{"settings":{"temperatures":{"calibrated":{"samples":5,"hot_acceptance":0.5,"cold_acceptance":1e-9}},"schedule":"geometric","cooling_steps":20,"reheating":{"patience":5,"heat":0.5,"stretch":2}},"stage":{"annealing":[{"hot":4.039546114489098,"cold":0.0965098848673893},{"schedule":"geometric","range":{"hot":4.039546114489098,"cold":0.0965098848673893},"length":20,"age":23,"temperature":0,"factor":0.829682560156906}]},"reheats":0},"steps":28,"accepted":6,"last_best_step":2}}
