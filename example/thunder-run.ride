ride Thunder Run
zone America/New_York

component train
component car-1 in train
component wheel-1 in car-1
component lap-bar-1 in car-1
component brakes
component controls
component speed-sensor in brakes, controls

test loaded-run covers train
test restraint-check covers lap-bar-1
test brake-stop covers brakes
test emergency-stop covers controls
end
