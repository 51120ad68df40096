{"search":{"current":4,"running_cost":0,"best":4,"best_cost":0,"start_cost":5,"rng":[17070603571435729469,16126141519044823252,16465599188093295902,14691371056149776796],"thermostat":{"settings":{"temperatures":{"calibrated":{"samples":5,"hot_acceptance":0.5,"cold_acceptance":1e-9}},"schedule":"geometric","cooling_steps":20,"reheating":{"patience":5,"heat":0.5,"stretch":2}},"stage":{"sampling":{"calibration":{"samples":5,"hot_acceptance":0.5,"cold_acceptance":1e-9},"count":3,"mean":2.6666666666666665,"smallest":2}},"reheats":0},"steps":3,"accepted":2,"last_best_step":2}}
